// The accepted calls whose replies haven't left yet, and the time that's booked for each.
//
// The link carries one whole reply at a time. Each reply is booked as late as its deadline and the
// later bookings allow, which is how long it can be held. It may leave earlier if all the others
// can follow it in time. This module keeps the deadlines, whatever the policy that uses it.
part proofs/timetable

import ./clock { Millis, end_of_clock }
import ./radio { AirTime, ReplySize }

pub data Call {
  id: Int,
  app: Text,
  job: Text,
  size: ReplySize,
  air_ms: AirTime,
  called: Millis,
  ready: Millis,     // when its job finishes
  deadline: Millis,  // when the whole reply has to have arrived
  is_urgent: Bool,
  is_round: Bool = false,  // whether it's a round of a repeat, the first or a later one
}

// Whether the replies can leave at these times: each after its job, in time, and after the last.
pub spec fn fits_in_order(calls: [Call], starts: [Int]) -> Bool {
  starts.size == calls.size
    and every i in 0..calls.size {
      calls[i].ready <= starts[i] and starts[i] + calls[i].air_ms <= calls[i].deadline
    }
    and every i in 1..calls.size { starts[i - 1] + calls[i - 1].air_ms <= starts[i] }
}

// Whether the replies would all be in time if they left in this order, back to back from `time`.
pub spec fn can_follow(calls: [Call], time: Int) -> Bool {
  first = calls.first() else return true
  time + first.air_ms <= first.deadline and can_follow(calls[1..], time + first.air_ms)
}

// Whether each reply would end at its deadline, or just as the next one starts.
spec fn is_as_late_as_possible(calls: [Call], starts: [Int]) -> Bool {
  starts.size == calls.size and every i in 0..calls.size {
    starts[i] + calls[i].air_ms == calls[i].deadline
      or (i + 1 < calls.size and starts[i] + calls[i].air_ms == starts[i + 1])
  }
}

pub type Timetable {
  pub readonly calls: List<Call> = [],
  pub readonly starts: List<Int> = [],  // when each call's reply leaves, at the latest
  pub readonly free_at: Millis = 0,     // now, or the end of the reply that's on the air
}
  // There's always a way to keep every deadline that was accepted.
  claim fits_in_order(@calls, @starts)
  claim every start in @starts { @free_at <= start }

  // No reply is booked earlier than it has to be.
  claim is_as_late_as_possible(@calls, @starts)

  claim every i in 0..@calls.size {
    every j in 0..i { @calls[i].id != @calls[j].id }
  }

pub fn Timetable.new() -> Timetable { Timetable {} }

// Returns the earliest that a new reply could arrive, with the others kept in their order.
pub fn Timetable.earliest_arrival(self, ready: Millis, air_ms: AirTime) -> Int {
  claim result >= max(ready, @free_at) + air_ms

  // Only another booking can delay it.
  claim if @is_unbooked(max(ready, @free_at), air_ms) { result == max(ready, @free_at) + air_ms }

  // It passes over no gap between the bookings that's long enough. Nor would there be one if they
  // were moved to any other times that keep their order and their deadlines.
  claim every start in max(ready, @free_at)..result - air_ms { not @is_unbooked(start, air_ms) }
  claim @is_soonest(result - air_ms, ready, air_ms)

  @first_opening(ready, air_ms).start + air_ms
}

pub spec fn Timetable.is_unbooked(self, start: Int, air_ms: Int) -> Bool {
  every i in 0..@calls.size {
    @starts[i] + @calls[i].air_ms <= start or start + air_ms <= @starts[i]
  }
}

// Whether the waiting replies could leave at `starts`, with the link free for `air_ms` at `start`.
pub spec fn Timetable.leaves_room(self, starts: [Int], start: Int, air_ms: Int) -> Bool {
  fits_in_order(@calls, starts) and every i in 0..@calls.size {
    @free_at <= starts[i] and (starts[i] + @calls[i].air_ms <= start or start + air_ms <= starts[i])
  }
}

// A place in the order where a new reply fits, if those before it leave as early as they can.
data Opening { position: Size, start: Int }

fn Timetable.first_opening(self, ready: Millis, air_ms: AirTime) -> Opening {
  claim result.position <= @calls.size
  claim result.start == max(ready, @free_times()[result.position])
  claim result.position == @calls.size or result.start + air_ms <= @starts[result.position]
  claim if @is_unbooked(max(ready, @free_at), air_ms) { result.start == max(ready, @free_at) }
  claim @is_soonest(result.start, ready, air_ms)

  free_times = @free_times()
  for position in 0..@calls.size {
    // It fitted in no earlier place.
    invariant every passed in 0..position {
      max(ready, free_times[passed]) + air_ms > @starts[passed]
    }

    proof first_opening_is_soonest(self, free_times, position, ready, air_ms)
    start = max(ready, free_times[position])
    if start + air_ms <= @starts[position] { return Opening { position, start } }
  }

  Opening { position: @calls.size, start: max(ready, free_times[@calls.size]) }
}

// Whether no way of timing the waiting replies has room for a new one before `time`.
pub spec fn Timetable.is_soonest(self, time: Int, ready: Int, air_ms: Int) -> Bool {
  every starts: List<Int> {
    every start in max(ready, @free_at)..time { not @leaves_room(starts, start, air_ms) }
  }
}

// Returns when the link would be free after the first 0, 1, 2, … replies, if none were held.
fn Timetable.free_times(self) -> List<Int> {
  claim @are_free_times(result, @calls.size)

  var times: List<Int> = [@free_at]
  for i, call in @calls { times.push(max(times[i], call.ready) + call.air_ms) }

  times
}

spec fn Timetable.are_free_times(self, times: [Int], count: Int) -> Bool {
  times.size == count + 1
    and count <= @calls.size
    and times[0] == @free_at
    and every i in 0..count {
      times[i + 1] == max(times[i], @calls[i].ready) + @calls[i].air_ms
        and @free_at <= times[i] <= @starts[i]
    }
}

// Whether this call's booking starts at `time` or before.
pub spec fn Timetable.is_booked_by(self, call: Call, time: Int) -> Bool {
  any i in 0..@calls.size { @calls[i] == call and @starts[i] <= time }
}

// Books the call, unless its deadline can't be kept.
pub fn Timetable.book(edit self, take call: Call) -> Bool {
  proved require every other in @calls { other.id != call.id }
  claim result == ((old self).earliest_arrival(call.ready, call.air_ms) <= call.deadline)
  claim if result { is_permutation(@calls, old @calls + [call]) } else { self == old self }
  claim @free_at == old @free_at

  var opening = @first_opening(call.ready, call.air_ms)
  if opening.start + call.air_ms > call.deadline { return false }

  // Go after the replies that are due sooner, if that fits, so that they needn't leave earlier.
  free_times = @free_times()
  for position in opening.position + 1..@calls.size + 1 {
    invariant opening.start == max(call.ready, free_times[opening.position])
    invariant opening.start + call.air_ms <= latest_end(call, @starts, opening.position)

    start = max(call.ready, free_times[position])
    fits = start + call.air_ms <= latest_end(call, @starts, position)
    if fits and @calls[position - 1].deadline <= call.deadline {
      opening = Opening { position, start }
    }
  }

  for i in 0..opening.position {
    invariant @starts.size == @calls.size
    invariant every done in 0..i { @starts[done] == free_times[done + 1] - @calls[done].air_ms }
    invariant every left in i..@calls.size { @starts[left] == (old @starts)[left] }

    @starts[i] = free_times[i + 1] - @calls[i].air_ms
  }

  @starts.insert(opening.position, opening.start)
  @calls.insert(opening.position, call)
  postpone(@calls, edit @starts)
  true
}

// Whether this reply can leave at `start`, and have all the others follow it in time.
pub spec fn Timetable.can_send(self, position: Int, start: Int) -> Bool {
  0 <= position < @calls.size
    and max(@free_at, @calls[position].ready) <= start
    and start + @calls[position].air_ms <= @calls[position].deadline
    and can_follow(@calls.without(position), start + @calls[position].air_ms)
}

// Returns the last moment at which each reply could leave ahead of all the others. The bookings
// before its own are no guide to that, since they may be early only to leave room for it.
pub fn Timetable.last_chances(self) -> List<Int> {
  claim result.size == @calls.size
  claim every i in 0..@calls.size { @is_last_chance(i, result[i]) }
  claim @calls.is_empty() or result[0] == @starts[0]

  var chances = List<Int>(), ahead_ms = 0, ahead_by: Int = end_of_clock
  for position, call in @calls {
    invariant if position == 0 { ahead_by == end_of_clock } else { chances[0] == @starts[0] }

    // The replies so far take `ahead_ms` on the air.
    invariant ahead_ms == air_time(@calls[..position])

    // They have to begin by `ahead_by`.
    invariant has_to_begin_by(@calls[..position], ahead_by)

    var end = min(call.deadline, ahead_by)
    if position + 1 < @calls.size { end = min(end, @starts[position + 1] - ahead_ms) }
    proof finds_last_chance(self, position, ahead_by, end)
    proof one_more_is_ahead(@calls, position, ahead_by)
    chances.push(end - call.air_ms)
    ahead_ms += call.air_ms
    ahead_by = min(ahead_by, call.deadline - ahead_ms)
  }

  chances
}

// Whether this reply, once it's finished and the link is free, can be sent just until `time`.
pub spec fn Timetable.is_last_chance(self, position: Int, time: Int) -> Bool {
  0 <= position < @calls.size and every start: Int {
    @can_send(position, start) == (max(@free_at, @calls[position].ready) <= start <= time)
  }
}

// Removes a call, and keeps the link busy with its reply.
pub fn Timetable.send(edit self, position: Size, start: Millis) -> Call {
  proved require @can_send(position, start)
  claim result == (old @calls)[position] and @calls == (old @calls).without(position)
  claim max(old @free_at, result.ready) <= start
  claim @free_at == start + result.air_ms <= result.deadline

  // No other booking is moved earlier.
  claim every i, booked in (old @starts).without(position) { booked <= @starts[i] }

  call = @calls.remove(position)
  _ = @starts.remove(position)
  @free_at = start + call.air_ms
  postpone(@calls, edit @starts)
  proof follows_until_its_booking(@calls, @starts, 0, @free_at)
  call
}

// Leaves the link unused until `time`.
pub fn Timetable.wait_until(edit self, time: Millis) {
  proved require @calls.is_empty() or time <= @starts[0]

  @free_at = max(@free_at, time)
}

// Moves every booking as late as it can go.
fn postpone(calls: [Call], edit starts: List<Int>) {
  proved require fits_in_order(calls, starts)
  claim fits_in_order(calls, starts) and is_as_late_as_possible(calls, starts)
  claim every i in 0..calls.size { (old starts)[i] <= starts[i] }

  for i in reverse 0..calls.size {
    starts[i] = latest_end(calls[i], starts, i + 1) - calls[i].air_ms
  }
}

// Returns when a reply has to be over, if it goes just before the booking at `next`.
fn latest_end(call: Call, starts: [Int], next: Size) -> Int {
  if next < starts.size { min(call.deadline, starts[next]) } else { call.deadline }
}
