// Decides which reply leaves next, and when, supposing that no more calls come. The rules are
// those of "When a reply leaves" in README.md.
part proofs/policy

import ./clock { Millis }
import ./radio { Radio }
import ./timetable { Call, Timetable }

// With this many calls waiting, no reply is held, so that there's room for more calls.
pub const full_call_count = 900

// Why a reply leaves when it does. If several could leave at once, the lowest rank goes.
pub table Reason | rank: Int {
  urgent         | 0
  burst          | 1  // The radio has just carried a call, a stop or another reply.
  awake          | 1  // The radio is idle, but hasn't gone to sleep.
  before_urgent  | 2  // An urgent reply is waiting, and can't go until this one has.
  deadline       | 3  // It can't be held any longer.
  due_soon       | 4  // A limit would hold it, but it's due before the radio can sleep.
  full           | 4  // It would be held, but too many calls are waiting.
}

pub data Departure { position: Size, start: Int, reason: Reason }

// `last_used` is when the radio last carried a call or a stop, or finished a reply. `linger_until`
// is the last moment at which a reply may leave just because the radio is awake, if there's a
// limit.
pub fn next_departure(
  timetable: Timetable,
  last_used: Millis,
  linger_until: Int?,
  radio: Radio,
) -> Departure? {
  proved require last_used <= timetable.free_at
  claim (result is none) == timetable.calls.is_empty()
  claim if result is some(next) { timetable.can_send(next.position, next.start) }
  claim if result is some(next) { next.start <= timetable.starts[0] }
  claim if result is some(next) { next.has_true_reason(timetable, last_used, radio) }
  claim if result is some(next) {
    (next.reason is :urgent) == timetable.calls[next.position].is_urgent
  }

  claim if result is some(next) {
    every i in 0..timetable.calls.size { puts_urgent_first(timetable, next, i) }
  }

  claim if result is some(next) and next.reason.could_be_held() {
    not delays_urgent(timetable, next.position, next.start)
  }

  claim if result is some(next) and next.reason is :awake and linger_until is some(limit) {
    next.start <= limit
  }

  claim if result is some(next) and next.reason is :due_soon {
    linger_until is some(limit) and limit < next.start
  }

  // A burst doesn't end while a finished reply could join it and delay no urgent one.
  claim if result is some(next) {
    every i in 0..timetable.calls.size {
      if is_free_to_leave(timetable, i, last_used) { next.start == last_used }
    }
  }

  claim if result is some(next) and timetable.calls.size >= full_call_count {
    every i in 0..timetable.calls.size { wastes_no_chance(timetable, next, i) }
  }

  // Holding can't let the radio sleep if the reply has to leave before then, whatever the limit.
  claim if result is some(next) {
    every i, booked in timetable.starts {
      if is_before_sleep(booked, last_used, radio) { wastes_no_chance(timetable, next, i) }
    }
  }

  if timetable.calls.is_empty() { return none }
  last_chances = timetable.last_chances()
  tail_end = last_used + radio.tail_ms
  outlook = Outlook {
    radio,
    last_used,
    tail_end,
    linger_until,
    company_at: first_ready_after(timetable.calls, tail_end),
    urgent_at: first_prompt_urgent(timetable, last_chances),
    is_full: timetable.calls.size >= full_call_count,
  }

  // The first in line leaves when its booking comes, unless a reply has reason to leave by then.
  var next = Departure { position: 0, start: timetable.starts[0], reason: :deadline }
  for position, call in timetable.calls {
    invariant is_best_so_far(timetable, next, position, last_chances, outlook)

    soonest = max(timetable.free_at, call.ready)
    if soonest > next.start { continue }  // This only saves time.
    candidate = outlook.departure_for(timetable, position, soonest, last_chances[position])
    if candidate is some(early) and early.precedes(next) { next = early }
  }

  proof holds_none_that_had_its_turn(timetable, next, last_chances, outlook)
  next
}

// What the choice goes by, besides the timetable. A time is none if it never comes.
data Outlook {
  radio: Radio,
  last_used: Millis,
  tail_end: Int,        // the last moment at which the radio is awake, unless it's used again
  linger_until: Int?,   // the last moment before the limit has passed
  company_at: Millis?,  // when a job first finishes after the tail
  urgent_at: Millis?,   // when an urgent reply can first leave just as its job finishes
  is_full: Bool,
}

// Returns the departure that one waiting reply calls for, or none if it's held. It could leave at
// `start` at the soonest, and after `last_chance` it would make another reply late.
fn Outlook.departure_for(
  self,
  timetable: Timetable,
  position: Size,
  start: Millis,
  last_chance: Int,
) -> Departure? {
  call = timetable.calls[position]
  can_go_first = start <= last_chance
  if call.is_urgent {
    if can_go_first { return Departure { position, start, reason: :urgent } }
    first = timetable.calls[0]
    return Departure { position: 0, start: max(start, first.ready), reason: :before_urgent }
  }

  if not can_go_first or @must_make_way(start + call.air_ms) { return none }
  Departure { position, start, reason: try @reason_to_leave(start, timetable.starts[position]) }
}

// A reply that could be held mustn't be on the air when an urgent one could leave.
fn Outlook.must_make_way(self, arrival: Int) -> Bool { @urgent_at is some(time) and time < arrival }

// Returns why a reply that could be held until `booking` should leave at `start`, or none if it's
// better held.
fn Outlook.reason_to_leave(self, start: Millis, booking: Int) -> Reason? {
  is_past_limit = @linger_until is some(limit) and start > limit
  if start == @last_used { return :burst }
  if start <= @tail_end and not is_past_limit and @is_worth_new_tail(start, booking) {
    return :awake
  }

  if is_past_limit and booking <= @tail_end { return :due_soon }
  if @is_full { :full } else { none }
}

// Using an idle radio starts its tail again, so a trickle of replies would keep it awake for good.
// If the reply can wait until the radio has to wake for another anyway, it uses the radio now only
// if that costs no more than a wakeup.
fn Outlook.is_worth_new_tail(self, start: Millis, booking: Int) -> Bool {
  has_company = @company_at is some(time) and time <= booking
  not has_company or (start - @last_used) * @radio.idle_mw <= @radio.wake_uj
}

fn Departure.precedes(self, other: Departure) -> Bool {
  @start < other.start or (@start == other.start and @reason.rank < other.reason.rank)
}

fn first_ready_after(calls: [Call], time: Int) -> Millis? {
  calls.filter_map(call => if call.ready > time { call.ready } else { none }).min()
}

// Returns the first moment at which an urgent reply can leave just as its job finishes. It may be
// promised a later time, so its booking doesn't keep that moment free.
fn first_prompt_urgent(timetable: Timetable, last_chances: [Int]) -> Millis? {
  proved require are_last_chances(timetable, last_chances)
  claim is_first_prompt_urgent(timetable, result)

  var first: Millis? = none
  for position, call in timetable.calls {
    if call.is_urgent and timetable.free_at <= call.ready <= last_chances[position] {
      first = min(first else call.ready, call.ready)
    }
  }

  first
}

// ## What the claims mean

// Whether a reply that leaves for this reason could have been held instead.
pub spec fn Reason.could_be_held(self) -> Bool { self is not :urgent | :before_urgent | :deadline }

// Whether the radio will still be awake at `time`, if it isn't used again.
pub spec fn is_before_sleep(time: Int, last_used: Int, radio: Radio) -> Bool {
  time <= last_used + radio.tail_ms
}

// Whether the timetable and the radio are as the reason says.
pub spec fn Departure.has_true_reason(
  self,
  timetable: Timetable,
  last_used: Int,
  radio: Radio,
) -> Bool {
  @position < timetable.calls.size and match @reason {
    :urgent => timetable.calls[@position].is_urgent
    :burst => @start == last_used
    :awake => last_used < @start and is_before_sleep(@start, last_used, radio)
    :before_urgent => @position == 0 and any i in 1..timetable.calls.size {
      timetable.calls[i].is_urgent
        and timetable.calls[i].ready <= @start
        and not timetable.can_send(i, @start)
    }
    :deadline => @start == timetable.starts[@position]
    :due_soon =>
      last_used < @start and is_before_sleep(timetable.starts[@position], last_used, radio)
    :full => timetable.calls.size >= full_call_count
  }
}

// If an urgent reply can leave as soon as it's ready and the link is free, then the next departure
// is no later, and only another urgent reply can take that moment. If it would make another reply
// late, the link is left unused only while the first booking's job is still running.
pub spec fn puts_urgent_first(timetable: Timetable, next: Departure, position: Int) -> Bool {
  if not (0 <= position < timetable.calls.size and timetable.calls[position].is_urgent) {
    return true
  }

  soonest = max(timetable.free_at, timetable.calls[position].ready)
  if timetable.can_send(position, soonest) {
    next.start < soonest or (next.start == soonest and next.reason is :urgent)
  } else {
    next.start <= max(soonest, timetable.calls[0].ready)
  }
}

// Whether `next` comes soon enough that the link is never unused while this reply is free to leave.
pub spec fn wastes_no_chance(timetable: Timetable, next: Departure, position: Int) -> Bool {
  every time in timetable.free_at..next.start { not is_free_to_leave(timetable, position, time) }
}

// Whether this reply could leave at `start`, and neither make another late nor delay an urgent one.
pub spec fn is_free_to_leave(timetable: Timetable, position: Int, start: Int) -> Bool {
  timetable.can_send(position, start) and not delays_urgent(timetable, position, start)
}

// Whether this reply, if it left at `start`, would be on the air as an urgent job finishes whose
// reply could have left just then.
pub spec fn delays_urgent(timetable: Timetable, position: Int, start: Int) -> Bool {
  0 <= position < timetable.calls.size and any i, urgent in timetable.calls {
    urgent.is_urgent
      and start < urgent.ready < start + timetable.calls[position].air_ms
      and timetable.can_send(i, urgent.ready)
  }
}
