// The lemmas for promises/replies.stet, under the same headings. `bookings` and `replies` are as
// they are there, `waiting` is the timetable now, and `next` is the departure that's been chosen
// from it.
part of phone

// ## Deadlines, and one reply each

// A reply that leaves is on time, follows the earlier ones, and takes only its own call with it.
proof fn departure_keeps_deadlines(
  bookings: Timetable,
  replies: [Reply],
  waiting: Timetable,
  position: Int,
  reply: Reply,
  after: Timetable,
) {
  require sends(bookings, replies, waiting) and waiting.can_send(position, reply.start)
  require reply.call == waiting.calls[position] and after.calls == waiting.calls.without(position)
  require after.free_at == reply.start + reply.call.air_ms
  claim sends(bookings, replies + [reply], after)
}

// ## Urgent replies

// Until the next departure, each finished urgent reply has good cause to wait.
proof fn no_urgent_is_held_until_departure(
  bookings: Timetable,
  replies: [Reply],
  waiting: Timetable,
  next: Departure,
) {
  require is_what_remains(bookings, replies, waiting) and is_fair_choice(waiting, next)
  require holds_no_urgent_reply(bookings, replies, waiting.free_at)
  claim holds_no_urgent_reply(bookings, replies, next.start)

  // The link is unused until then, so an urgent reply that's still there has to be blocked.
  prove every call in bookings.calls {
    every time in max(waiting.free_at, call.ready)..next.start {
      if call.is_urgent { has_left_or_must_wait(bookings, replies, call, time) }
    }
  } by {
    if waiting.calls.has(call) {
      waiting_urgent_is_blocked(bookings, replies, waiting, next, call, time)
    }
  }
}

// They still have once that reply leaves, until it has arrived. The others remain in their order.
proof fn no_urgent_is_held_by_departure(
  bookings: Timetable,
  replies: [Reply],
  waiting: Timetable,
  next: Departure,
  reply: Reply,
  after: Timetable,
) {
  require is_what_remains(bookings, replies, waiting) and is_fair_choice(waiting, next)
  require holds_no_urgent_reply(bookings, replies, next.start)
  require reply.call == waiting.calls[next.position] and reply.start == next.start
  require after.calls == waiting.calls.without(next.position)
  require after.free_at == reply.start + reply.call.air_ms
  require every i, booked in waiting.starts.without(next.position) { booked <= after.starts[i] }
  claim is_what_remains(bookings, replies + [reply], after)
  claim holds_no_urgent_reply(bookings, replies + [reply], after.free_at)

  others_go_on_waiting(bookings, replies, waiting, next.position, reply, after.free_at)
  same_calls_are_waiting(bookings, replies, next.start, replies + [reply], next.start)
  prove every call in bookings.calls {
    every time in max(bookings.free_at, call.ready)..after.free_at {
      if call.is_urgent {
        has_left_or_must_wait(bookings, replies + [reply], call, time)
      }
    }
  } by {
    if time < next.start {
      cause_to_wait_stands(bookings, replies, reply, call, time)
    } else if time == next.start and waiting.calls.has(call) {
      waiting_urgent_is_blocked(bookings, replies, waiting, next, call, time)
    }
  }
}

// If an urgent reply is still there at `time`, then it would make another late, or else an
// urgent reply is about to leave.
proof fn waiting_urgent_is_blocked(
  bookings: Timetable,
  replies: [Reply],
  waiting: Timetable,
  next: Departure,
  urgent: Call,
  time: Int,
) {
  require is_what_remains(bookings, replies, waiting) and is_fair_choice(waiting, next)
  require urgent.is_urgent and waiting.calls.has(urgent)
  require max(waiting.free_at, urgent.ready) <= time <= next.start
  claim (time == next.start and next.reason is :urgent)
    or (would_make_late(waiting.calls, urgent, time)
      and (time == next.start or time < waiting.calls[0].ready))
  claim waiting_at(bookings, replies, time) == waiting.calls

  same_calls_are_waiting(bookings, replies, time, replies, waiting.free_at)
  spec position = waiting.calls.find(urgent) else 0
  spec soonest = max(waiting.free_at, urgent.ready)
  if not waiting.can_send(position, soonest) {
    blocked_reply_would_make_late(waiting, position, soonest, time)
  }
}

// A reply that leaves later doesn't change why an urgent one was waiting.
proof fn cause_to_wait_stands(
  bookings: Timetable,
  replies: [Reply],
  reply: Reply,
  urgent: Call,
  time: Int,
) {
  require has_left_or_must_wait(bookings, replies, urgent, time) and time < reply.start
  claim has_left_or_must_wait(bookings, replies + [reply], urgent, time)

  same_calls_are_waiting(bookings, replies, time, replies + [reply], time)
}

// ## Making way

// If the policy's choice delays no urgent reply, then nor does the reply that leaves.
proof fn departure_delays_no_urgent(
  bookings: Timetable,
  replies: [Reply],
  waiting: Timetable,
  next: Departure,
  reply: Reply,
) {
  require is_what_remains(bookings, replies, waiting)
    and waiting.can_send(next.position, next.start)
  require delays_no_urgent_reply(bookings, replies)
  require if next.reason.could_be_held() {
    not policy.delays_urgent(waiting, next.position, next.start)
  }

  require reply.call == waiting.calls[next.position] and reply.start == next.start
  require reply.reason == next.reason
  claim delays_no_urgent_reply(bookings, replies + [reply])

  same_calls_are_waiting(bookings, replies, next.start, replies, waiting.free_at)
  delays_urgent_alike(waiting, next.position, next.start)
}

// The phone's claims and the policy's mean the same by delaying an urgent reply.
proof fn delays_urgent_alike(waiting: Timetable, position: Int, time: Int) {
  require 0 <= position < waiting.calls.size and waiting.free_at <= time
  claim would_delay_urgent(waiting.calls, waiting.calls[position], time)
    == policy.delays_urgent(waiting, position, time)

  prove every i, call in waiting.calls {
    if time < call.ready {
      waiting.can_send(i, call.ready) == not would_make_late(waiting.calls, call, call.ready)
    }
  } by {
    id_picks_out_one_call(waiting, i)
  }
}

// ## A full phone

// On a full phone, no reply is free to leave before the next departure.
proof fn full_phone_holds_none_until_departure(
  bookings: Timetable,
  replies: [Reply],
  waiting: Timetable,
  next: Departure,
) {
  require is_what_remains(bookings, replies, waiting) and is_fair_choice(waiting, next)
  require if waiting.calls.size >= policy.full_call_count {
    every i in 0..waiting.calls.size { policy.wastes_no_chance(waiting, next, i) }
  }

  require holds_none_while_full(bookings, replies, waiting.free_at)
  claim holds_none_while_full(bookings, replies, next.start)

  prove every time in waiting.free_at..next.start {
    may_leave_link_unused(waiting_at(bookings, replies, time), time)
  } by {
    same_calls_are_waiting(bookings, replies, time, replies, waiting.free_at)
    prove every i, call in waiting.calls {
      if call.ready <= time and not policy.is_free_to_leave(waiting, i, time) {
        would_make_late(waiting.calls, call, time) or would_delay_urgent(waiting.calls, call, time)
      }
    } by {
      delays_urgent_alike(waiting, i, time)
      if not waiting.can_send(i, time) { blocked_reply_would_make_late(waiting, i, time, time) }
    }
  }
}

// While that reply is on the air, the link is in use, so no other counts as held.
proof fn full_phone_holds_none_during_reply(bookings: Timetable, replies: [Reply], reply: Reply) {
  require holds_none_while_full(bookings, replies, reply.start)
  claim holds_none_while_full(bookings, replies + [reply], reply.start + reply.call.air_ms)

  prove every time in bookings.free_at..reply.start {
    waiting_at(bookings, replies + [reply], time) == waiting_at(bookings, replies, time)
  } by {
    same_calls_are_waiting(bookings, replies, time, replies + [reply], time)
  }
}

// ## Reasons

// A reason that's true of the timetable now is true of the bookings and the replies so far.
proof fn departure_gives_true_reason(
  bookings: Timetable,
  replies: [Reply],
  waiting: Timetable,
  next: Departure,
  reply: Reply,
  last_used: Int,
  radio: Radio,
) {
  require is_what_remains(bookings, replies, waiting) and is_fair_choice(waiting, next)
  require gives_true_reasons(bookings, replies, last_used, radio)
  require next.has_true_reason(waiting, last_arrival(replies, last_used), radio)
  require reply.call == waiting.calls[next.position] and reply.start == next.start
  require reply.reason == next.reason and (next.reason is :urgent) == reply.call.is_urgent
  claim gives_true_reasons(bookings, replies + [reply], last_used, radio)

  same_calls_are_waiting(bookings, replies, next.start, replies, waiting.free_at)
  prove every i, call in waiting.calls {
    if call.ready <= next.start and not waiting.can_send(i, next.start) {
      would_make_late(waiting.calls, call, next.start)
    }
  } by {
    blocked_reply_would_make_late(waiting, i, next.start, next.start)
  }
}

// ## Facts that several promises use

// If the same replies have left at two moments, then the same calls are waiting.
proof fn same_calls_are_waiting(
  bookings: Timetable,
  replies: [Reply],
  time: Int,
  others: [Reply],
  then: Int,
) {
  require every call in bookings.calls {
    has_left_by(replies, call, time - 1) == has_left_by(others, call, then - 1)
  }

  claim waiting_at(bookings, replies, time) == waiting_at(bookings, others, then)

  filter_same(
    bookings.calls,
    call => not has_left_by(replies, call, time - 1),
    call => not has_left_by(others, call, then - 1),
  )
}

// When a reply leaves, the others go on waiting in the same order.
proof fn others_go_on_waiting(
  bookings: Timetable,
  replies: [Reply],
  waiting: Timetable,
  position: Int,
  reply: Reply,
  time: Int,
) {
  require is_what_remains(bookings, replies, waiting) and 0 <= position < waiting.calls.size
  require reply.call == waiting.calls[position] and waiting.free_at <= reply.start < time
  claim waiting_at(bookings, replies + [reply], time) == waiting.calls.without(position)

  two_filters_make_one(
    bookings.calls,
    call => not has_left_by(replies, call, waiting.free_at - 1),
    call => call.id != reply.call.id,
    call => not has_left_by(replies + [reply], call, time - 1),
  )
}

// Until the first booking, only the others' deadlines can keep a finished reply off a free link.
proof fn blocked_reply_would_make_late(waiting: Timetable, position: Int, since: Int, time: Int) {
  require 0 <= position < waiting.calls.size and not waiting.can_send(position, since)
  require max(waiting.free_at, waiting.calls[position].ready) <= since <= time
  require since <= waiting.starts[0]
  claim would_make_late(waiting.calls, waiting.calls[position], time)

  spec air_ms = waiting.calls[position].air_ms
  id_picks_out_one_call(waiting, position)
  timetable.can_follow_sooner(waiting.calls.without(position), since + air_ms, time + air_ms)
}

// No two waiting calls have the same id.
proof fn id_picks_out_one_call(waiting: Timetable, position: Int) {
  spec calls = waiting.calls

  require 0 <= position < calls.size

  spec id = calls[position].id
  claim calls.filter(call => call.id != id) == calls.without(position)
}

// Filtering by one test and then by another is the same as filtering by both.
proof fn two_filters_make_one(
  calls: [Call],
  first: fn(Call) -> Bool,
  second: fn(Call) -> Bool,
  both: fn(Call) -> Bool,
) {
  require every call in calls { both(call) == (first(call) and second(call)) }
  claim calls.filter(first).filter(second) == calls.filter(both)

  if calls.size > 0 {
    two_filters_make_one(calls[..calls.size - 1], first, second, both)
  }
}
