// What the phone's claims mean by its promises about replies, under their names in README.md.
// `bookings` is the timetable when the clock began to move, and `replies` are those that have left
// since.
part of phone

// Whether these replies, which left a phone that began as `before`, keep every promise about the
// choice of replies until `end`. A new promise of that kind goes here.
spec fn keep_promises(before: Phone, replies: [Reply], end: Int) -> Bool {
  holds_no_urgent_reply(before.timetable, replies, end)
    and delays_no_urgent_reply(before.timetable, replies)
    and holds_none_while_full(before.timetable, replies, end)
    and gives_true_reasons(before.timetable, replies, before.last_used, before.radio)
    and keep_to_limit(before.meter.bill.history, replies, before.linger, before.radio)
}

// ## Deadlines, and one reply each

// Each call is either answered once or still waiting. The replies are on time, and never overlap.
spec fn sends(bookings: Timetable, replies: [Reply], after: Timetable) -> Bool {
  is_permutation(bookings.calls, replies.map(reply => reply.call) + after.calls)
    and take_turns(replies, bookings.free_at, after.free_at)
}

pub spec fn Reply.is_on_time(self) -> Bool {
  @call.ready <= @start and @start + @call.air_ms <= @call.deadline
}

// Whether the replies are on time, and on the air one after another between `from` and `to`.
spec fn take_turns(replies: [Reply], from: Int, to: Int) -> Bool {
  from <= to
    and every reply in replies {
      reply.is_on_time() and from <= reply.start and reply.start + reply.call.air_ms <= to
    }
    and every i in 1..replies.size {
      replies[i - 1].start + replies[i - 1].call.air_ms <= replies[i].start
    }
}

// ## Urgent replies

// Until `end`, every urgent reply whose job had finished either left or had good cause to wait.
spec fn holds_no_urgent_reply(bookings: Timetable, replies: [Reply], end: Int) -> Bool {
  every call in bookings.calls {
    every time in max(bookings.free_at, call.ready)..end {
      if call.is_urgent { has_left_or_must_wait(bookings, replies, call, time) }
    }
  }
}

// Whether an urgent reply has left by `time`, or has good cause to be waiting then.
spec fn has_left_or_must_wait(
  bookings: Timetable,
  replies: [Reply],
  urgent: Call,
  time: Int,
) -> Bool {
  has_left_by(replies, urgent, time)
    // Another reply was already on the air, or another urgent one took this moment.
    or any reply in replies {
      reply.is_on_air(time) and (reply.start < time or reply.call.is_urgent)
    }
    // It would make another late. Even then, the link is unused only while the job that's first in
    // line is running.
    or (would_make_late(waiting_at(bookings, replies, time), urgent, time)
      and (any reply in replies { reply.is_on_air(time) }
        or (waiting_at(bookings, replies, time).first() is some(first) and time < first.ready)))
}

// ## Making way

// No reply that could have been held got in the way of an urgent one that all could have followed.
spec fn delays_no_urgent_reply(bookings: Timetable, replies: [Reply]) -> Bool {
  every i, reply in replies {
    if reply.reason.could_be_held() {
      not would_delay_urgent(
        waiting_at(bookings, replies[..i], reply.start),
        reply.call,
        reply.start,
      )
    }
  }
}

// Whether `call`, if it left at `time`, would be on the air as an urgent job finishes whose reply
// all the others could follow in time.
spec fn would_delay_urgent(waiting: [Call], call: Call, time: Int) -> Bool {
  any urgent in waiting {
    urgent.is_urgent
      and time < urgent.ready < time + call.air_ms
      and not would_make_late(waiting, urgent, urgent.ready)
  }
}

// ## A full phone

// Until `end`, no finished reply was held for company or for a limit while the phone was full.
spec fn holds_none_while_full(bookings: Timetable, replies: [Reply], end: Int) -> Bool {
  every time in bookings.free_at..end {
    any reply in replies { reply.is_on_air(time) }
      or may_leave_link_unused(waiting_at(bookings, replies, time), time)
  }
}

// Whether the phone isn't full, or none of its replies is free to leave at `time`.
spec fn may_leave_link_unused(waiting: [Call], time: Int) -> Bool {
  waiting.size < policy.full_call_count or every call in waiting {
    time < call.ready
      or would_make_late(waiting, call, time)
      or would_delay_urgent(waiting, call, time)
  }
}

// ## Reasons

// Each reply's reason is true. So one that isn't urgent never wakes the radio, unless its booking
// has come, it's in an urgent reply's way or the phone is full. `last_used` is from before the
// first of them left.
spec fn gives_true_reasons(
  bookings: Timetable,
  replies: [Reply],
  last_used: Int,
  radio: Radio,
) -> Bool {
  every i, reply in replies {
    reply.has_true_reason(bookings, replies[..i], last_arrival(replies[..i], last_used), radio)
  }
}

spec fn Reply.has_true_reason(
  self,
  bookings: Timetable,
  earlier: [Reply],
  last_used: Int,
  radio: Radio,
) -> Bool {
  tail_end = last_used + radio.tail_ms
  (@reason is :urgent) == @call.is_urgent and match @reason {
    :urgent => true
    :burst => @start == last_used
    :awake => last_used < @start <= tail_end
    :before_urgent => is_ahead_of_urgent(waiting_at(bookings, earlier, @start), @call, @start)
    :deadline => bookings.is_booked_by(@call, @start)
    :due_soon => last_used < @start <= tail_end and bookings.is_booked_by(@call, tail_end)
    :full => waiting_at(bookings, earlier, @start).size >= policy.full_call_count
  }
}

// Whether `call` is first in line, and a finished urgent reply can't go ahead of it.
spec fn is_ahead_of_urgent(waiting: [Call], call: Call, time: Int) -> Bool {
  waiting.first() == call and any urgent in waiting {
    urgent.is_urgent and urgent.ready <= time and would_make_late(waiting, urgent, time)
  }
}

// ## The `linger` limit

// No reply left as :awake more than `linger` after the radio last woke or the phone last used it.
// `earlier` is the radio's history from before the first of them left.
spec fn keep_to_limit(earlier: [Use], replies: [Reply], linger: Millis?, radio: Radio) -> Bool {
  every i, reply in replies {
    if reply.reason is :awake and linger is some(limit) {
      reply.start
        <= history.last_wakeup_or_phone_use(earlier + as_uses(replies[..i]), radio.tail_ms) + limit
    }
  }
}

// ## Terms that several promises use

// Returns the calls whose replies didn't leave before `time`, in the order of their bookings.
spec fn waiting_at(bookings: Timetable, replies: [Reply], time: Int) -> [Call] {
  bookings.calls.filter(call => not has_left_by(replies, call, time - 1))
}

// Whether one of the others would miss its deadline if they followed `first`, which left at
// `time`.
spec fn would_make_late(waiting: [Call], first: Call, time: Int) -> Bool {
  not timetable.can_follow(waiting.filter(call => call.id != first.id), time + first.air_ms)
}

spec fn has_left_by(replies: [Reply], call: Call, time: Int) -> Bool {
  any reply in replies { reply.call == call and reply.start <= time }
}

spec fn Reply.is_on_air(self, time: Int) -> Bool { @start <= time < @start + @call.air_ms }

spec fn last_arrival(replies: [Reply], if_none: Int) -> Int {
  if replies.last() is some(last) { last.start + last.call.air_ms } else { if_none }
}
