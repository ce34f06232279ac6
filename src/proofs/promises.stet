part of phone

// `waiting` has just the calls that haven't left, and none of them is booked earlier than it was.
spec fn is_what_remains(before: Timetable, replies: [Reply], waiting: Timetable) -> Bool {
  waiting.calls == waiting_at(before, replies, waiting.free_at)
    and every reply in replies { reply.start < waiting.free_at }
    and every i, call in waiting.calls { before.is_booked_by(call, waiting.starts[i]) }
}

proof fn is_same_wait(before: Timetable, replies: [Reply], time: Int, others: [Reply], then: Int) {
  require every call in before.calls {
    has_left_by(replies, call, time - 1) == has_left_by(others, call, then - 1)
  }

  claim waiting_at(before, replies, time) == waiting_at(before, others, then)

  filter_same(
    before.calls,
    call => not has_left_by(replies, call, time - 1),
    call => not has_left_by(others, call, then - 1),
  )
}

// No two waiting calls have the same id.
proof fn takes_out_one(waiting: Timetable, position: Int) {
  spec calls = waiting.calls

  require 0 <= position < calls.size

  spec id = calls[position].id
  claim calls.filter(call => call.id != id) == calls.without(position)
}

// Until the first booking, only the others' deadlines can keep a finished reply off a free link.
proof fn is_kept_by_others(waiting: Timetable, position: Int, since: Int, time: Int) {
  require 0 <= position < waiting.calls.size and not waiting.can_send(position, since)
  require max(waiting.free_at, waiting.calls[position].ready) <= since <= time
  require since <= waiting.starts[0]
  claim would_make_late(waiting.calls, waiting.calls[position], time)

  spec air_ms = waiting.calls[position].air_ms
  takes_out_one(waiting, position)
  timetable.can_follow_sooner(waiting.calls.without(position), since + air_ms, time + air_ms)
}

// When a reply leaves, the others go on waiting in the same order.
proof fn remains_after(
  before: Timetable,
  replies: [Reply],
  waiting: Timetable,
  position: Int,
  reply: Reply,
  time: Int,
) {
  require is_what_remains(before, replies, waiting) and 0 <= position < waiting.calls.size
  require reply.call == waiting.calls[position] and waiting.free_at <= reply.start < time
  claim waiting_at(before, replies + [reply], time) == waiting.calls.without(position)

  filters_in_turn(
    before.calls,
    call => not has_left_by(replies, call, waiting.free_at - 1),
    call => call.id != reply.call.id,
    call => not has_left_by(replies + [reply], call, time - 1),
  )
}

proof fn filters_in_turn(
  calls: [Call],
  first: fn(Call) -> Bool,
  second: fn(Call) -> Bool,
  both: fn(Call) -> Bool,
) {
  require every call in calls { both(call) == (first(call) and second(call)) }
  claim calls.filter(first).filter(second) == calls.filter(both)

  if calls.size > 0 {
    filters_in_turn(calls[..calls.size - 1], first, second, both)
  }
}

spec fn is_fair_choice(waiting: Timetable, next: Departure) -> Bool {
  waiting.can_send(next.position, next.start)
    and next.start <= waiting.starts[0]
    and (next.reason is not :urgent or waiting.calls[next.position].is_urgent)
    and every i in 0..waiting.calls.size { policy.puts_urgent_first(waiting, next, i) }
}

// If an urgent reply is still there at `time`, then it would make another late, or else an
// urgent reply is about to leave.
proof fn is_blocked(
  before: Timetable,
  replies: [Reply],
  waiting: Timetable,
  next: Departure,
  urgent: Call,
  time: Int,
) {
  require is_what_remains(before, replies, waiting) and is_fair_choice(waiting, next)
  require urgent.is_urgent and waiting.calls.has(urgent)
  require max(waiting.free_at, urgent.ready) <= time <= next.start
  claim (time == next.start and next.reason is :urgent)
    or (would_make_late(waiting.calls, urgent, time)
      and (time == next.start or time < waiting.calls[0].ready))
  claim waiting_at(before, replies, time) == waiting.calls

  is_same_wait(before, replies, time, replies, waiting.free_at)
  spec position = waiting.calls.find(urgent) else 0
  spec soonest = max(waiting.free_at, urgent.ready)
  if not waiting.can_send(position, soonest) { is_kept_by_others(waiting, position, soonest, time) }
}

proof fn waits_for_departure(
  before: Timetable,
  replies: [Reply],
  waiting: Timetable,
  next: Departure,
) {
  require is_what_remains(before, replies, waiting) and is_fair_choice(waiting, next)
  require holds_no_urgent_reply(before, replies, waiting.free_at)
  claim holds_no_urgent_reply(before, replies, next.start)

  // The link is unused until then, so an urgent reply that's still there has to be blocked.
  prove every call in before.calls {
    every time in max(waiting.free_at, call.ready)..next.start {
      if call.is_urgent { has_left_or_must_wait(before, replies, call, time) }
    }
  } by {
    if waiting.calls.has(call) { is_blocked(before, replies, waiting, next, call, time) }
  }
}

// A reply that leaves later doesn't change why an urgent one was waiting.
proof fn stays_not_held(
  before: Timetable,
  replies: [Reply],
  reply: Reply,
  urgent: Call,
  time: Int,
) {
  require has_left_or_must_wait(before, replies, urgent, time) and time < reply.start
  claim has_left_or_must_wait(before, replies + [reply], urgent, time)

  is_same_wait(before, replies, time, replies + [reply], time)
}

proof fn departs(
  before: Timetable,
  replies: [Reply],
  waiting: Timetable,
  next: Departure,
  reply: Reply,
  after: Timetable,
) {
  require is_what_remains(before, replies, waiting) and is_fair_choice(waiting, next)
  require holds_no_urgent_reply(before, replies, next.start)
  require reply.call == waiting.calls[next.position] and reply.start == next.start
  require after.calls == waiting.calls.without(next.position)
  require after.free_at == reply.start + reply.call.air_ms
  require every i, booked in waiting.starts.without(next.position) { booked <= after.starts[i] }
  claim is_what_remains(before, replies + [reply], after)
  claim holds_no_urgent_reply(before, replies + [reply], after.free_at)

  remains_after(before, replies, waiting, next.position, reply, after.free_at)
  is_same_wait(before, replies, next.start, replies + [reply], next.start)
  prove every call in before.calls {
    every time in max(before.free_at, call.ready)..after.free_at {
      if call.is_urgent { has_left_or_must_wait(before, replies + [reply], call, time) }
    }
  } by {
    if time < next.start {
      stays_not_held(before, replies, reply, call, time)
    } else if time == next.start and waiting.calls.has(call) {
      is_blocked(before, replies, waiting, next, call, time)
    }
  }
}

proof fn gives_its_reason(
  before: Timetable,
  replies: [Reply],
  waiting: Timetable,
  next: Departure,
  reply: Reply,
  last_used: Int,
  radio: Radio,
) {
  require is_what_remains(before, replies, waiting) and is_fair_choice(waiting, next)
  require gives_true_reasons(before, replies, last_used, radio)
  require next.has_true_reason(waiting, last_arrival(replies, last_used), radio)
  require reply.call == waiting.calls[next.position] and reply.start == next.start
  require reply.reason == next.reason and (next.reason is :urgent) == reply.call.is_urgent
  claim gives_true_reasons(before, replies + [reply], last_used, radio)

  is_same_wait(before, replies, next.start, replies, waiting.free_at)
  prove every i, call in waiting.calls {
    if call.ready <= next.start and not waiting.can_send(i, next.start) {
      would_make_late(waiting.calls, call, next.start)
    }
  } by {
    is_kept_by_others(waiting, i, next.start, next.start)
  }
}

// The phone's claims and the policy's mean the same by delaying an urgent reply.
proof fn delays_urgent_alike(waiting: Timetable, position: Int, time: Int) {
  require 0 <= position < waiting.calls.size and waiting.free_at <= time
  claim would_delay_urgent(waiting.calls, waiting.calls[position], time)
    == policy.delays_urgent(waiting, position, time)

  prove every i, call in waiting.calls {
    if time < call.ready {
      waiting.can_send(i, call.ready) == not would_make_late(waiting.calls, call, call.ready)
    }
  } by {
    takes_out_one(waiting, i)
  }
}

proof fn makes_way_for_urgent(
  before: Timetable,
  replies: [Reply],
  waiting: Timetable,
  next: Departure,
  reply: Reply,
) {
  require is_what_remains(before, replies, waiting) and waiting.can_send(next.position, next.start)
  require delays_no_urgent_reply(before, replies)
  require if next.reason.could_be_held() {
    not policy.delays_urgent(waiting, next.position, next.start)
  }

  require reply.call == waiting.calls[next.position] and reply.start == next.start
  require reply.reason == next.reason
  claim delays_no_urgent_reply(before, replies + [reply])

  is_same_wait(before, replies, next.start, replies, waiting.free_at)
  delays_urgent_alike(waiting, next.position, next.start)
}

proof fn waits_unless_full(
  before: Timetable,
  replies: [Reply],
  waiting: Timetable,
  next: Departure,
) {
  require is_what_remains(before, replies, waiting) and is_fair_choice(waiting, next)
  require if waiting.calls.size >= policy.full_call_count {
    every i in 0..waiting.calls.size { policy.wastes_no_chance(waiting, next, i) }
  }

  require holds_none_while_full(before, replies, waiting.free_at)
  claim holds_none_while_full(before, replies, next.start)

  prove every time in waiting.free_at..next.start {
    may_leave_link_unused(waiting_at(before, replies, time), time)
  } by {
    is_same_wait(before, replies, time, replies, waiting.free_at)
    prove every i, call in waiting.calls {
      if call.ready <= time and not policy.is_free_to_leave(waiting, i, time) {
        would_make_late(waiting.calls, call, time) or would_delay_urgent(waiting.calls, call, time)
      }
    } by {
      delays_urgent_alike(waiting, i, time)
      if not waiting.can_send(i, time) { is_kept_by_others(waiting, i, time, time) }
    }
  }
}

proof fn keeps_link_in_use(before: Timetable, replies: [Reply], reply: Reply) {
  require holds_none_while_full(before, replies, reply.start)
  claim holds_none_while_full(before, replies + [reply], reply.start + reply.call.air_ms)

  prove every time in before.free_at..reply.start {
    waiting_at(before, replies + [reply], time) == waiting_at(before, replies, time)
  } by {
    is_same_wait(before, replies, time, replies + [reply], time)
  }
}

// A reply that leaves is on time, follows the earlier ones, and takes only its own call with it.
proof fn sends_one_more(
  before: Timetable,
  replies: [Reply],
  waiting: Timetable,
  position: Int,
  reply: Reply,
  after: Timetable,
) {
  require sends(before, replies, waiting) and waiting.can_send(position, reply.start)
  require reply.call == waiting.calls[position] and after.calls == waiting.calls.without(position)
  require after.free_at == reply.start + reply.call.air_ms
  claim sends(before, replies + [reply], after)
}

// Whether the phone has gone from `before` to sending just these replies.
spec fn Phone.has_sent(self, before: Phone, replies: [Reply]) -> Bool {
  sends(before.timetable, replies, @timetable)
    and is_what_remains(before.timetable, replies, @timetable)
    and @sent == before.sent + replies
    and @meter.bill.history == before.meter.bill.history + as_uses(replies)
    and @last_used == last_arrival(replies, before.last_used)
    and @timetable.free_at == last_arrival(replies, before.timetable.free_at)
    and @radio == before.radio
    and @linger == before.linger
}

// Whether the phone has gone from `before` to sending the one reply that `next` chose.
spec fn Phone.has_sent_one(self, before: Phone, next: Departure, reply: Reply) -> Bool {
  next.position < before.timetable.calls.size
    and reply.call == before.timetable.calls[next.position]
    and reply.start == next.start == @now
    and reply.reason == next.reason
    and @timetable.calls == before.timetable.calls.without(next.position)
    and @timetable.free_at == reply.start + reply.call.air_ms == @last_used
    and every i, booked in before.timetable.starts.without(next.position) {
      booked <= @timetable.starts[i]
    }
    and @sent == before.sent + [reply]
    and @meter.bill.history
      == before.meter.bill.history + [history.reply_of(reply.call, reply.start)]
    and @radio == before.radio
    and @linger == before.linger
}

// What `policy.next_departure` claims of its choice for this phone.
spec fn Phone.may_choose(self, next: Departure) -> Bool {
  is_fair_choice(@timetable, next)
    and next.has_true_reason(@timetable, @last_used, @radio)
    and (next.reason is :urgent) == @timetable.calls[next.position].is_urgent
    and if next.reason.could_be_held() {
      not policy.delays_urgent(@timetable, next.position, next.start)
    }
    and if @timetable.calls.size >= policy.full_call_count {
      every i in 0..@timetable.calls.size { policy.wastes_no_chance(@timetable, next, i) }
    }
    and if next.reason is :awake and @linger is some(limit) { next.start <= @linger_from + limit }
}

// The promises go on holding while the link is unused before the next departure.
proof fn promises_hold_until_departure(
  before: Phone,
  replies: [Reply],
  waiting: Phone,
  next: Departure,
) {
  require waiting.has_sent(before, replies) and waiting.may_choose(next)
  require keep_promises(before, replies, waiting.timetable.free_at)
  claim keep_promises(before, replies, next.start)

  waits_for_departure(before.timetable, replies, waiting.timetable, next)
  waits_unless_full(before.timetable, replies, waiting.timetable, next)
}

// They still hold with that reply added, until it has arrived.
proof fn promises_hold_after_departure(
  before: Phone,
  replies: [Reply],
  waiting: Phone,
  next: Departure,
  reply: Reply,
  after: Phone,
) {
  require waiting.has_sent(before, replies) and waiting.may_choose(next)
  require keep_promises(before, replies, next.start)
  require after.has_sent_one(waiting, next, reply)
  claim after.has_sent(before, replies + [reply])
  claim keep_promises(before, replies + [reply], after.timetable.free_at)

  spec bookings = before.timetable
  departs(bookings, replies, waiting.timetable, next, reply, after.timetable)
  gives_its_reason(
    bookings, replies, waiting.timetable, next, reply, before.last_used, before.radio,
  )
  makes_way_for_urgent(bookings, replies, waiting.timetable, next, reply)
  keeps_link_in_use(bookings, replies, reply)
  sends_one_more(bookings, replies, waiting.timetable, next.position, reply, after.timetable)
}

// With no call waiting, there's nothing to hold, so they hold for as long as the clock runs.
proof fn promises_hold_once_empty(before: Phone, replies: [Reply], waiting: Timetable, end: Int) {
  require is_what_remains(before.timetable, replies, waiting)
  require keep_promises(before, replies, waiting.free_at)
  claim if waiting.calls.is_empty() { keep_promises(before, replies, end) }
}

proof fn nothing_is_left_out(bill: Bill, calls: [Call]) {
  spec replies = history.replies(bill.history)

  require every each in history.phone_uses(bill.history) { has_app(calls, each.app) }
  require replies.sum(each => each.air_ms) == calls.sum(call => call.air_ms)
  require every each in replies { has_app(calls, each.app) }
  require every call in calls { replies.any(each => each.app == call.app) }

  claim leaves_nothing_out(bill, calls)

  prove every each in bill.history { has_app(calls, each.app) }
}

proof fn nothing_is_left_out_as_sent(
  bill: Bill,
  phone_uses: [Use],
  calls: [Call],
  replies: [Reply],
) {
  require counts_as_sent(bill, phone_uses, replies)
  require every each in phone_uses { has_app(calls, each.app) }
  require is_permutation(calls, replies.map(reply => reply.call))
  claim leaves_nothing_out(bill, calls)

  // The order of the replies makes no difference to their air time.
  permutation_sum(calls, replies.map(reply => reply.call), call => call.air_ms)
  prove every reply in replies { calls.has(reply.call) }
  nothing_is_left_out(bill, calls)
}

proof fn nothing_is_left_out_at_once(bill: Bill, phone_uses: [Use], calls: [Call]) {
  require baseline.counts_at_once(bill, phone_uses, calls)
  require every each in phone_uses { has_app(calls, each.app) }
  claim leaves_nothing_out(bill, calls)

  at_once = baseline.at_once(calls)
  permutation_sum(history.replies(bill.history), at_once, each => each.air_ms)
  prove every each in history.replies(bill.history) { at_once.has(each) }
  nothing_is_left_out(bill, calls)
}
