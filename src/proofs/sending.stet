// Why `Phone.send_until` keeps the promises in promises/replies.stet. Each time around its loop,
// the link is unused until a departure, and then that reply leaves. The lemmas for each promise are
// in replies.stet.
part of phone

// ## The steps of the loop

// The promises go on holding while the link is unused before the next departure.
proof fn promises_hold_until_departure(
  before: Phone,
  replies: [Reply],
  waiting: Phone,
  next: Departure,
) {
  require waiting.has_sent(before, replies) and waiting.may_choose(next)
  require keep_promises(before, replies, waiting.timetable.free_at)
  claim keep_promises(before, replies, next.start)

  no_urgent_is_held_until_departure(before.timetable, replies, waiting.timetable, next)
  full_phone_holds_none_until_departure(before.timetable, replies, waiting.timetable, next)
}

// They still hold with that reply added, until it has arrived.
proof fn promises_hold_after_departure(
  before: Phone,
  replies: [Reply],
  waiting: Phone,
  next: Departure,
  reply: Reply,
  after: Phone,
) {
  require waiting.has_sent(before, replies) and waiting.may_choose(next)
  require keep_promises(before, replies, next.start)
  require after.has_sent_one(waiting, next, reply)
  claim after.has_sent(before, replies + [reply])
  claim keep_promises(before, replies + [reply], after.timetable.free_at)

  spec bookings = before.timetable
  no_urgent_is_held_by_departure(bookings, replies, waiting.timetable, next, reply, after.timetable)
  departure_gives_true_reason(
    bookings, replies, waiting.timetable, next, reply, before.last_used, before.radio,
  )
  departure_delays_no_urgent(bookings, replies, waiting.timetable, next, reply)
  full_phone_holds_none_during_reply(bookings, replies, reply)
  departure_keeps_deadlines(
    bookings, replies, waiting.timetable, next.position, reply, after.timetable,
  )
}

// With no call waiting, there's nothing to hold, so they hold for as long as the clock runs.
proof fn promises_hold_once_empty(before: Phone, replies: [Reply], waiting: Timetable, end: Int) {
  require is_what_remains(before.timetable, replies, waiting)
  require keep_promises(before, replies, waiting.free_at)
  claim if waiting.calls.is_empty() { keep_promises(before, replies, end) }
}

// ## What the loop knows

// Whether the phone has gone from `before` to sending just these replies.
spec fn Phone.has_sent(self, before: Phone, replies: [Reply]) -> Bool {
  sends(before.timetable, replies, @timetable)
    and is_what_remains(before.timetable, replies, @timetable)
    and @sent == before.sent + replies
    and @meter.bill.history == before.meter.bill.history + as_uses(replies)
    and @last_used == last_arrival(replies, before.last_used)
    and @timetable.free_at == last_arrival(replies, before.timetable.free_at)
    and @radio == before.radio
    and @linger == before.linger
}

// Whether the phone has gone from `before` to sending the one reply that `next` chose.
spec fn Phone.has_sent_one(self, before: Phone, next: Departure, reply: Reply) -> Bool {
  next.position < before.timetable.calls.size
    and reply.call == before.timetable.calls[next.position]
    and reply.start == next.start == @now
    and reply.reason == next.reason
    and @timetable.calls == before.timetable.calls.without(next.position)
    and @timetable.free_at == reply.start + reply.call.air_ms == @last_used
    and every i, booked in before.timetable.starts.without(next.position) {
      booked <= @timetable.starts[i]
    }
    and @sent == before.sent + [reply]
    and @meter.bill.history
      == before.meter.bill.history + [history.reply_of(reply.call, reply.start)]
    and @radio == before.radio
    and @linger == before.linger
}

// `waiting` has just the calls that haven't left, and none of them is booked earlier than it was.
spec fn is_what_remains(bookings: Timetable, replies: [Reply], waiting: Timetable) -> Bool {
  waiting.calls == waiting_at(bookings, replies, waiting.free_at)
    and every reply in replies { reply.start < waiting.free_at }
    and every i, call in waiting.calls { bookings.is_booked_by(call, waiting.starts[i]) }
}

// What `policy.next_departure` claims of its choice for this phone.
spec fn Phone.may_choose(self, next: Departure) -> Bool {
  is_fair_choice(@timetable, next)
    and next.has_true_reason(@timetable, @last_used, @radio)
    and (next.reason is :urgent) == @timetable.calls[next.position].is_urgent
    and if next.reason.could_be_held() {
      not policy.delays_urgent(@timetable, next.position, next.start)
    }
    and if @timetable.calls.size >= policy.full_call_count {
      every i in 0..@timetable.calls.size { policy.wastes_no_chance(@timetable, next, i) }
    }
    and if next.reason is :awake and @linger is some(limit) { next.start <= @linger_from + limit }
}

// The part of `may_choose` that needs only the timetable: `next` keeps every deadline, and puts
// urgent replies first.
spec fn is_fair_choice(waiting: Timetable, next: Departure) -> Bool {
  waiting.can_send(next.position, next.start)
    and next.start <= waiting.starts[0]
    and (next.reason is not :urgent or waiting.calls[next.position].is_urgent)
    and every i in 0..waiting.calls.size { policy.puts_urgent_first(waiting, next, i) }
}
