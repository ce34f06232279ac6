// Why the choice that `next_departure` makes, one reply at a time, meets its claims.
part of policy

spec fn are_last_chances(timetable: Timetable, times: [Int]) -> Bool {
  times.size == timetable.calls.size
    and every i in 0..times.size { timetable.is_last_chance(i, times[i]) }
}

// Whether this is an urgent reply that can leave just as its job finishes.
spec fn is_prompt_urgent(timetable: Timetable, position: Int) -> Bool {
  0 <= position < timetable.calls.size
    and timetable.calls[position].is_urgent
    and timetable.can_send(position, timetable.calls[position].ready)
}

spec fn is_first_prompt_urgent(timetable: Timetable, first: Millis?) -> Bool {
  every i, call in timetable.calls {
    if is_prompt_urgent(timetable, i) { first is some(time) and time <= call.ready }
  }
    and if first is some(time) {
      any i, call in timetable.calls { is_prompt_urgent(timetable, i) and time == call.ready }
    }
}

// What's known of `next` once the first `count` replies have been considered.
spec fn is_best_so_far(
  timetable: Timetable,
  next: Departure,
  count: Int,
  last_chances: [Int],
  outlook: Outlook,
) -> Bool {
  count <= timetable.calls.size == last_chances.size
    and next.position < timetable.calls.size
    // An urgent reply goes out of turn only as :urgent.
    and (next.position == 0
      or next.reason is :urgent
      or not timetable.calls[next.position].is_urgent)
    and if next.reason.could_be_held() and outlook.urgent_at is some(time) {
      next.start + timetable.calls[next.position].air_ms <= time
    }
    and every i in 0..count {
      if is_prompt_urgent(timetable, i) { next.start <= timetable.calls[i].ready }
    }
    and every i in 0..count {
      if outlook.is_full
          or timetable.starts[i] <= outlook.tail_end
          or max(timetable.free_at, timetable.calls[i].ready) == outlook.last_used {
        has_had_its_turn(timetable, next, i, last_chances[i], outlook.urgent_at)
      }
    }
}

// Whether `next` is no later than this reply's first chance, unless it couldn't take that chance.
spec fn has_had_its_turn(
  timetable: Timetable,
  next: Departure,
  position: Int,
  last_chance: Int,
  urgent_at: Millis?,
) -> Bool {
  if not (0 <= position < timetable.calls.size) { return false }
  call = timetable.calls[position]
  soonest = max(timetable.free_at, call.ready)
  next.start <= soonest
    or last_chance < soonest
    or (urgent_at is some(time) and time < soonest + call.air_ms)
}

// Whatever kept a reply from its first chance goes on doing so until the next departure.
proof fn holds_none_that_had_its_turn(
  timetable: Timetable,
  next: Departure,
  last_chances: [Int],
  outlook: Outlook,
) {
  require are_last_chances(timetable, last_chances)
  require is_first_prompt_urgent(timetable, outlook.urgent_at)
  require is_best_so_far(timetable, next, timetable.calls.size, last_chances, outlook)
  claim every i in 0..timetable.calls.size {
    if has_had_its_turn(timetable, next, i, last_chances[i], outlook.urgent_at) {
      wastes_no_chance(timetable, next, i)
    }
  }

  // So a reply that has to make way still has to, until then.
  prove if outlook.urgent_at is some(time) { next.start <= time }
}
