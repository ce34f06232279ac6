part of timetable

// However the waiting replies are timed, each leaves between its turn and its booking.
proof fn leaves_after_its_turn(timetable: Timetable, times: [Int], starts: [Int], at: Int) {
  require timetable.are_free_times(times, timetable.calls.size)
  require fits_in_order(timetable.calls, starts) and 0 <= at < starts.size
  require timetable.free_at <= starts[0]
  claim times[at] <= starts[at]

  if at > 0 { leaves_after_its_turn(timetable, times, starts, at - 1) }
}

proof fn leaves_by_its_booking(timetable: Timetable, starts: [Int], at: Int) {
  require fits_in_order(timetable.calls, starts) and 0 <= at < starts.size
  claim starts[at] <= timetable.starts[at]
  decreases starts.size - at

  if at + 1 < starts.size { leaves_by_its_booking(timetable, starts, at + 1) }
}

// If a new reply can't go ahead of any of the first `position` bookings, it follows them all.
proof fn follows_what_it_cannot_pass(
  timetable: Timetable,
  times: [Int],
  position: Int,
  starts: [Int],
  start: Int,
  air_ms: Int,
) {
  require timetable.are_free_times(times, timetable.calls.size)
  require 0 <= position <= timetable.calls.size
  require timetable.free_at <= start and timetable.leaves_room(starts, start, air_ms)
  require every passed in 0..position {
    start < times[passed] or start + air_ms > timetable.starts[passed]
  }

  claim times[position] <= start

  if position > 0 {
    follows_what_it_cannot_pass(timetable, times, position - 1, starts, start, air_ms)
    leaves_after_its_turn(timetable, times, starts, position - 1)
    leaves_by_its_booking(timetable, starts, position - 1)
  }
}

proof fn first_opening_is_soonest(
  timetable: Timetable,
  times: [Int],
  position: Int,
  ready: Int,
  air_ms: Int,
) {
  require timetable.are_free_times(times, timetable.calls.size)
  require 0 <= position <= timetable.calls.size
  require every passed in 0..position {
    max(ready, times[passed]) + air_ms > timetable.starts[passed]
  }

  claim timetable.is_soonest(max(ready, times[position]), ready, air_ms)

  prove every starts: List<Int> {
    every start in max(ready, timetable.free_at)..times[position] {
      not timetable.leaves_room(starts, start, air_ms)
    }
  } by {
    if timetable.leaves_room(starts, start, air_ms) {
      follows_what_it_cannot_pass(timetable, times, position, starts, start, air_ms)
    }
  }
}

spec fn air_time(calls: [Call]) -> Int { calls.sum(call => call.air_ms) }

// Whether `latest` is the last time on the clock from which these replies can follow.
spec fn has_to_begin_by(calls: [Call], latest: Int) -> Bool {
  latest <= end_of_clock and every time: Int {
    if time <= end_of_clock { can_follow(calls, time) == (time <= latest) }
  }
}

pub proof fn can_follow_sooner(calls: [Call], sooner: Int, time: Int) {
  require sooner <= time
  claim if can_follow(calls, time) { can_follow(calls, sooner) }

  if calls.first() is some(first) {
    can_follow_sooner(calls[1..], sooner + first.air_ms, time + first.air_ms)
  }
}

proof fn follows_in_two_parts(front: [Call], back: [Call], time: Int) {
  claim can_follow(front + back, time)
    == (can_follow(front, time) and can_follow(back, time + air_time(front)))

  if front.size > 0 {
    follows_in_two_parts(front[1..], back, time + front[0].air_ms)
  }
}

// A booking is the last moment at which its reply, and those after it, could begin to leave.
proof fn follows_until_its_booking(calls: [Call], starts: [Int], at: Int, time: Int) {
  require fits_in_order(calls, starts) and is_as_late_as_possible(calls, starts)
  require 0 <= at <= calls.size
  claim can_follow(calls[at..], time) == (at == calls.size or time <= starts[at])
  claim if can_follow(calls[at..], time) {
    every i in at..calls.size { time <= starts[i] }
  }

  decreases calls.size - at

  if at < calls.size {
    follows_until_its_booking(calls, starts, at + 1, time + calls[at].air_ms)
  }
}

proof fn one_more_is_ahead(calls: [Call], position: Int, latest: Int) {
  require 0 <= position < calls.size and has_to_begin_by(calls[..position], latest)

  spec ahead = calls[..position + 1]
  claim has_to_begin_by(ahead, min(latest, calls[position].deadline - air_time(ahead)))

  prove every time: Int {
    can_follow(ahead, time)
      == (can_follow(calls[..position], time)
        and time + air_time(ahead) <= calls[position].deadline)
  } by {
    follows_in_two_parts(calls[..position], [calls[position]], time)
  }
}

// A reply that goes first has to be over in time for itself, those ahead of it and those behind.
proof fn finds_last_chance(timetable: Timetable, position: Int, ahead_by: Int, end: Int) {
  spec calls = timetable.calls

  require 0 <= position < calls.size and has_to_begin_by(calls[..position], ahead_by)
  require end == min(
    min(calls[position].deadline, ahead_by),
    if position + 1 < calls.size {
      timetable.starts[position + 1] - air_time(calls[..position])
    } else {
      ahead_by
    },
  )

  claim timetable.is_last_chance(position, end - calls[position].air_ms)

  prove every start: Int {
    timetable.can_send(position, start)
      == (max(timetable.free_at, calls[position].ready) <= start <= end - calls[position].air_ms)
  } by {
    spec arrival = start + calls[position].air_ms
    follows_in_two_parts(calls[..position], calls[position + 1..], arrival)
    follows_until_its_booking(
      calls,
      timetable.starts,
      position + 1,
      arrival + air_time(calls[..position]),
    )
  }
}
