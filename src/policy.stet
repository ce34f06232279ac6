// Decides which reply leaves next, and when, supposing that no more calls come.
part proofs/policy

import ./clock { Millis, end_of_clock }
import ./radio { Radio }
import ./timetable { Call, Timetable }

// With this many calls waiting, no reply is held, so that there's room for more calls.
pub const full_at = 900

// Why a reply leaves when it does. If several could leave at once, the lowest rank goes.
pub table Reason | rank: Int {
  urgent         | 0
  burst          | 1  // The radio has just carried a call or a reply.
  awake          | 1  // The radio is idle, but hasn't gone to sleep.
  before_urgent  | 2  // An urgent reply is waiting, and can't go until this one has.
  deadline       | 3  // It can't be held any longer.
  due_soon       | 4  // A limit would hold it, but it's due before the radio can sleep.
  full           | 4  // It would be held, but too many calls are waiting.
}

// Whether a reply that leaves for this reason could have been held instead.
pub spec fn Reason.could_be_held(self) -> Bool { self is not :urgent | :before_urgent | :deadline }

pub data Departure { position: Size, start: Int, reason: Reason }

// `last_used` is when the radio last carried a call, or finished a reply. `linger_until` is the
// last moment at which a reply may leave just because the radio is awake, if there's a limit.
pub fn next_departure(
  timetable: Timetable,
  last_used: Millis,
  linger_until: Int?,
  radio: Radio,
) -> Departure? {
  proved require last_used <= timetable.free_at
  claim (result is none) == timetable.calls.is_empty()
  claim if result is some(next) { timetable.can_send(next.position, next.start) }
  claim if result is some(next) { next.start <= timetable.starts[0] }
  claim if result is some(next) { next.has_true_reason(timetable, last_used, radio) }
  claim if result is some(next) {
    (next.reason is :urgent) == timetable.calls[next.position].is_urgent
  }

  claim if result is some(next) {
    every i in 0..timetable.calls.size { does_not_hold_if_urgent(timetable, next, i) }
  }

  claim if result is some(next) and next.reason.could_be_held() {
    not delays_urgent(timetable, next.position, next.start)
  }

  claim if result is some(next) and next.reason is :awake and linger_until is some(limit) {
    next.start <= limit
  }

  claim if result is some(next) and next.reason is :due_soon {
    linger_until is some(limit) and limit < next.start
  }

  // A burst doesn't end while a finished reply could join it and delay no urgent one.
  claim if result is some(next) {
    every i in 0..timetable.calls.size {
      if is_free_to_leave(timetable, i, last_used) { next.start == last_used }
    }
  }

  claim if result is some(next) and timetable.calls.size >= full_at {
    every i in 0..timetable.calls.size { does_not_hold(timetable, next, i) }
  }

  // Holding can't let the radio sleep if the reply has to leave before then, whatever the limit.
  claim if result is some(next) {
    every i, booked in timetable.starts {
      if booked <= last_used + radio.tail_ms { does_not_hold(timetable, next, i) }
    }
  }

  first = try timetable.calls.first()
  company_at = first_ready_after(timetable.calls, last_used + radio.tail_ms)
  last_chances = timetable.last_chances()
  urgent_at = first_prompt_urgent(timetable, last_chances)
  var next = Departure { position: 0, start: timetable.starts[0], reason: :deadline }
  for position, call in timetable.calls {
    // An urgent reply goes out of turn only as :urgent.
    invariant next.position == 0
      or next.reason is :urgent
      or not timetable.calls[next.position].is_urgent

    invariant if next.reason.could_be_held() {
      next.start + timetable.calls[next.position].air_ms <= urgent_at
    }

    invariant every i in 0..position {
      if is_prompt_urgent(timetable, i) { next.start <= timetable.calls[i].ready }
    }

    invariant every i in 0..position {
      if timetable.calls.size >= full_at
          or timetable.starts[i] <= last_used + radio.tail_ms
          or max(timetable.free_at, timetable.calls[i].ready) == last_used {
        has_had_its_turn(timetable, next, i, last_chances[i], urgent_at)
      }
    }

    start = max(timetable.free_at, call.ready)
    if start > next.start { continue }
    if not call.is_urgent and start + call.air_ms > urgent_at { continue }
    has_company = company_at is some(time) and time <= timetable.starts[position]
    is_past_limit = linger_until is some(limit) and start > limit
    is_due_soon = is_past_limit and timetable.starts[position] <= last_used + radio.tail_ms
    reason = reason_to_leave(call, start - last_used, has_company, is_past_limit, radio)
      else reason_not_to_hold(is_due_soon, timetable.calls.size)
      else continue
    candidate = if start <= last_chances[position] {
      Departure { position, start, reason }
    } else if call.is_urgent {
      Departure { position: 0, start: max(start, first.ready), reason: :before_urgent }
    } else {
      continue
    }

    if candidate.precedes(next) { next = candidate }
  }

  prove next.start <= urgent_at
  prove every i in 0..timetable.calls.size {
    if has_had_its_turn(timetable, next, i, last_chances[i], urgent_at) {
      does_not_hold(timetable, next, i)
    }
  } by {
    if has_had_its_turn(timetable, next, i, last_chances[i], urgent_at) {
      is_not_held_after_its_turn(timetable, next, i, last_chances[i], urgent_at)
    }
  }

  next
}

pub spec fn Departure.has_true_reason(
  self,
  timetable: Timetable,
  last_used: Int,
  radio: Radio,
) -> Bool {
  @position < timetable.calls.size and match @reason {
    :urgent => timetable.calls[@position].is_urgent
    :burst => @start == last_used
    :awake => last_used < @start <= last_used + radio.tail_ms
    :before_urgent => @position == 0 and any i in 1..timetable.calls.size {
      timetable.calls[i].is_urgent
        and timetable.calls[i].ready <= @start
        and not timetable.can_send(i, @start)
    }
    :deadline => @start == timetable.starts[@position]
    :due_soon => last_used < @start and timetable.starts[@position] <= last_used + radio.tail_ms
    :full => timetable.calls.size >= full_at
  }
}

// If an urgent reply can leave as soon as it's ready and the link is free, then the next departure
// is no later, and only another urgent reply can take that moment. If it would make another reply
// late, the link is left unused only while the first booking's job is still running.
pub spec fn does_not_hold_if_urgent(timetable: Timetable, next: Departure, position: Int) -> Bool {
  if not (0 <= position < timetable.calls.size and timetable.calls[position].is_urgent) {
    return true
  }

  soonest = max(timetable.free_at, timetable.calls[position].ready)
  if timetable.can_send(position, soonest) {
    next.start < soonest or (next.start == soonest and next.reason is :urgent)
  } else {
    next.start <= max(soonest, timetable.calls[0].ready)
  }
}

// Whether the link is never left unused while this reply is free to leave.
pub spec fn does_not_hold(timetable: Timetable, next: Departure, position: Int) -> Bool {
  every time in timetable.free_at..next.start { not is_free_to_leave(timetable, position, time) }
}

pub spec fn is_free_to_leave(timetable: Timetable, position: Int, start: Int) -> Bool {
  timetable.can_send(position, start) and not delays_urgent(timetable, position, start)
}

// Whether this reply, if it left at `start`, would be on the air as an urgent job finishes whose
// reply could have left just then.
pub spec fn delays_urgent(timetable: Timetable, position: Int, start: Int) -> Bool {
  0 <= position < timetable.calls.size and any i, urgent in timetable.calls {
    urgent.is_urgent
      and start < urgent.ready < start + timetable.calls[position].air_ms
      and timetable.can_send(i, urgent.ready)
  }
}

fn Departure.precedes(self, other: Departure) -> Bool {
  @start < other.start or (@start == other.start and @reason.rank < other.reason.rank)
}

fn first_ready_after(calls: [Call], time: Int) -> Millis? {
  calls.filter_map(call => if call.ready > time { call.ready } else { none }).min()
}

// Returns the first moment at which an urgent reply can leave just as its job finishes, or else the
// end of the clock. It may be promised a later time, so its booking doesn't keep that moment free.
fn first_prompt_urgent(timetable: Timetable, last_chances: [Int]) -> Millis {
  proved require last_chances.size == timetable.calls.size
    and every i in 0..last_chances.size { timetable.is_last_chance(i, last_chances[i]) }
  claim is_first_prompt_urgent(timetable, result)

  var first: Millis = end_of_clock
  for position, call in timetable.calls {
    if call.is_urgent and timetable.free_at <= call.ready <= last_chances[position] {
      first = min(first, call.ready)
    }
  }

  first
}

// Returns why a finished reply should leave after the radio has been unused for `idle_ms`, or none
// if it's better held. `has_company` says that it can wait for a job that will finish after the
// radio has gone to sleep.
fn reason_to_leave(
  call: Call,
  idle_ms: Int,
  has_company: Bool,
  is_past_limit: Bool,
  radio: Radio,
) -> Reason? {
  if call.is_urgent { return :urgent }
  if idle_ms == 0 { return :burst }
  if idle_ms > radio.tail_ms or is_past_limit { return none }

  // Using an idle radio starts its tail again, so a trickle of replies would keep it awake for
  // good. If it has to wake for another reply anyway, use it now only if that costs less than a
  // wakeup.
  is_cheap = idle_ms * radio.idle_mw <= radio.wake_uj
  if is_cheap or not has_company { :awake } else { none }
}

// Returns why a finished reply that would be held should leave all the same.
fn reason_not_to_hold(is_due_soon: Bool, waiting_count: Size) -> Reason? {
  if is_due_soon { :due_soon } else if waiting_count >= full_at { :full } else { none }
}
