// What the phone's claims mean by a fair bill. This serves "The comparison" in README.md.
part of phone

// Whether the bill is for just these uses by the phone and these replies, each at its own time.
spec fn counts_as_sent(bill: Bill, phone_uses: [Use], replies: [Reply]) -> Bool {
  history.phone_uses(bill.history) == phone_uses
    and history.replies(bill.history) == as_uses(replies)
}

// Whether the bill lists just the apps that made these calls, and has the air time of every reply.
spec fn leaves_nothing_out(bill: Bill, calls: [Call]) -> Bool {
  bill.active_ms == calls.sum(call => call.air_ms)
    and every app: Text { bill.shares.has(app) == calls.any(call => call.app == app) }
}

spec fn as_uses(replies: [Reply]) -> [Use] {
  replies.map(reply => history.reply_of(reply.call, reply.start))
}

spec fn has_app(calls: [Call], app: Str) -> Bool { calls.any(call => call.app == app) }
