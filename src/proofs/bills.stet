// The lemmas for promises/bills.stet, which show that neither bill leaves anything out.
part of phone

// For the timed bill, which has each reply when it left.
proof fn nothing_is_left_out_as_sent(
  bill: Bill,
  phone_uses: [Use],
  calls: [Call],
  replies: [Reply],
) {
  require counts_as_sent(bill, phone_uses, replies)
  require every each in phone_uses { has_app(calls, each.app) }
  require is_permutation(calls, replies.map(reply => reply.call))
  claim leaves_nothing_out(bill, calls)

  // The order of the replies makes no difference to their air time.
  permutation_sum(calls, replies.map(reply => reply.call), call => call.air_ms)
  prove every reply in replies { calls.has(reply.call) }
  nothing_is_left_out(bill, calls)
}

// For the other bill, which has each reply as its job finished.
proof fn nothing_is_left_out_at_once(bill: Bill, phone_uses: [Use], calls: [Call]) {
  require baseline.counts_at_once(bill, phone_uses, calls)
  require every each in phone_uses { has_app(calls, each.app) }
  claim leaves_nothing_out(bill, calls)

  at_once = baseline.at_once(calls)
  permutation_sum(history.replies(bill.history), at_once, each => each.air_ms)
  prove every each in history.replies(bill.history) { at_once.has(each) }
  nothing_is_left_out(bill, calls)
}

// For any bill whose uses come from just these calls' apps, and add up to their air time.
proof fn nothing_is_left_out(bill: Bill, calls: [Call]) {
  spec replies = history.replies(bill.history)

  require every each in history.phone_uses(bill.history) { has_app(calls, each.app) }
  require replies.sum(each => each.air_ms) == calls.sum(call => call.air_ms)
  require every each in replies { has_app(calls, each.app) }
  require every call in calls { replies.any(each => each.app == call.app) }

  claim leaves_nothing_out(bill, calls)

  prove every each in bill.history { has_app(calls, each.app) }
}
