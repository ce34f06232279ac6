part of phone

// `waiting` has just the calls that haven't left, and none of them is booked earlier than it was.
spec fn is_what_remains(before: Timetable, replies: [Reply], waiting: Timetable) -> Bool {
  every call in before.calls {
    waiting.calls.has(call) or has_left_by(replies, call, waiting.free_at - 1)
  }
    and every i, call in waiting.calls {
      before.is_booked_by(call, waiting.starts[i])
        and every reply in replies { reply.call.id != call.id }
    }
}

spec fn is_fair_choice(waiting: Timetable, next: Departure) -> Bool {
  waiting.can_send(next.position, next.start)
    and (next.reason is not :urgent or waiting.calls[next.position].is_urgent)
    and every i in 0..waiting.calls.size { policy.does_not_hold_if_urgent(waiting, next, i) }
}

// If an urgent reply is still there at `time`, then the first booking is in its way, or else an
// urgent reply is about to leave.
proof fn is_blocked(
  before: Timetable,
  replies: [Reply],
  waiting: Timetable,
  next: Departure,
  urgent: Call,
  time: Int,
) {
  require is_what_remains(before, replies, waiting) and is_fair_choice(waiting, next)
  require urgent.is_urgent and waiting.calls.has(urgent)
  require max(waiting.free_at, urgent.ready) <= time <= next.start
  claim (time == next.start and next.reason is :urgent)
    or (before.calls.has(waiting.calls[0])
      and is_in_the_way(before, replies, waiting.calls[0], urgent, time)
      and (time == next.start or time < waiting.calls[0].ready))
}

proof fn waits_for_departure(
  before: Timetable,
  replies: [Reply],
  waiting: Timetable,
  next: Departure,
) {
  require is_what_remains(before, replies, waiting) and is_fair_choice(waiting, next)
  require holds_no_urgent_reply(before, replies, waiting.free_at)
  claim holds_no_urgent_reply(before, replies, next.start)

  // The link is unused until then, so an urgent reply that's still there has to be blocked.
  prove every call in before.calls {
    every time in max(waiting.free_at, call.ready)..next.start {
      if call.is_urgent { is_not_held(before, replies, call, time) }
    }
  } by {
    if waiting.calls.has(call) { is_blocked(before, replies, waiting, next, call, time) }
  }
}

// A reply that leaves later doesn't change why an urgent one was waiting.
proof fn stays_not_held(
  before: Timetable,
  replies: [Reply],
  reply: Reply,
  urgent: Call,
  time: Int,
) {
  require is_not_held(before, replies, urgent, time) and time < reply.start
  claim is_not_held(before, replies + [reply], urgent, time)
}

proof fn departs(
  before: Timetable,
  replies: [Reply],
  waiting: Timetable,
  next: Departure,
  reply: Reply,
  after: Timetable,
) {
  require is_what_remains(before, replies, waiting) and is_fair_choice(waiting, next)
  require holds_no_urgent_reply(before, replies, next.start)
  require reply.call == waiting.calls[next.position] and reply.start == next.start
  require after.calls == waiting.calls.without(next.position)
  require after.free_at == reply.start + reply.call.air_ms
  require every i, booked in waiting.starts.without(next.position) { booked <= after.starts[i] }
  claim is_what_remains(before, replies + [reply], after)
  claim holds_no_urgent_reply(before, replies + [reply], after.free_at)

  prove every call in before.calls {
    every time in max(before.free_at, call.ready)..after.free_at {
      if call.is_urgent { is_not_held(before, replies + [reply], call, time) }
    }
  } by {
    if time < next.start {
      stays_not_held(before, replies, reply, call, time)
    } else if time == next.start and waiting.calls.has(call) {
      is_blocked(before, replies, waiting, next, call, time)
    }
  }
}

proof fn gives_its_reason(
  before: Timetable,
  replies: [Reply],
  waiting: Timetable,
  next: Departure,
  reply: Reply,
  last_used: Int,
  radio: Radio,
) {
  require is_what_remains(before, replies, waiting)
  require gives_true_reasons(before, replies, last_used, radio)
  require next.has_true_reason(waiting, last_arrival(replies, last_used), radio)
  require reply.call == waiting.calls[next.position] and reply.start == next.start
  require reply.reason == next.reason and (next.reason is :urgent) == reply.call.is_urgent
  claim gives_true_reasons(before, replies + [reply], last_used, radio)
}

proof fn nothing_is_left_out(bill: Bill, calls: [Call]) {
  require history.calls(bill.history) == history.calls_of(calls)
  require history.replies(bill.history).sum(each => each.air_ms) == calls.sum(call => call.air_ms)
  require every each in history.replies(bill.history) { calls.any(call => call.app == each.app) }
  claim leaves_nothing_out(bill, calls)

  prove bill.history.sum(each => each.air_ms)
    == history.replies(bill.history).sum(each => each.air_ms)
  prove every call in calls { bill.history.has(history.call_of(call)) }
  prove every each in bill.history { calls.any(call => call.app == each.app) } by {
    prove history.calls(bill.history).has(each) or history.replies(bill.history).has(each)
  }
}

proof fn nothing_is_left_out_as_sent(bill: Bill, calls: [Call], replies: [Reply]) {
  require counts_as_sent(bill, calls, replies)
  require is_permutation(calls, replies.map(reply => reply.call))
  claim leaves_nothing_out(bill, calls)

  permutation_sum(calls, replies.map(reply => reply.call), call => call.air_ms)
  prove every reply in replies { calls.has(reply.call) }
  nothing_is_left_out(bill, calls)
}

proof fn nothing_is_left_out_at_once(bill: Bill, calls: [Call]) {
  require baseline.counts_at_once(bill, calls)
  claim leaves_nothing_out(bill, calls)

  at_once = baseline.at_once(calls)
  permutation_sum(history.replies(bill.history), at_once, each => each.air_ms)
  prove every each in history.replies(bill.history) { at_once.has(each) }
  nothing_is_left_out(bill, calls)
}
