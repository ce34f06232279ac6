part of policy

// Whether this is an urgent reply that can leave just as its job finishes.
spec fn is_prompt_urgent(timetable: Timetable, position: Int) -> Bool {
  0 <= position < timetable.calls.size
    and timetable.calls[position].is_urgent
    and timetable.can_send(position, timetable.calls[position].ready)
}

spec fn is_first_prompt_urgent(timetable: Timetable, time: Int) -> Bool {
  every i, call in timetable.calls {
    if is_prompt_urgent(timetable, i) { time <= call.ready }
  }
    and (time == end_of_clock
      or any i, call in timetable.calls { is_prompt_urgent(timetable, i) and time == call.ready })
}

// Whether `next` is no later than this reply's first chance, unless it couldn't take that chance.
spec fn has_had_its_turn(
  timetable: Timetable,
  next: Departure,
  position: Int,
  last_chance: Int,
  urgent_at: Int,
) -> Bool {
  if not (0 <= position < timetable.calls.size) { return false }
  call = timetable.calls[position]
  soonest = max(timetable.free_at, call.ready)
  next.start <= soonest or last_chance < soonest or urgent_at < soonest + call.air_ms
}

// Whatever kept a reply from its first chance goes on doing so until the next departure.
proof fn is_not_held_after_its_turn(
  timetable: Timetable,
  next: Departure,
  position: Int,
  last_chance: Int,
  urgent_at: Int,
) {
  require timetable.is_last_chance(position, last_chance)
  require is_first_prompt_urgent(timetable, urgent_at) and next.start <= urgent_at
  require has_had_its_turn(timetable, next, position, last_chance, urgent_at)
  claim does_not_hold(timetable, next, position)
}
