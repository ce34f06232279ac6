// The lemmas for the limits in promises/repeats.stet.
part of phone

// ## The rounds in an advance

// Each repeat that moves on has one round fewer to come.
proof fn counts_down(before: [Repeat], after: [Repeat], time: Int, end: Millis) {
  require moves_on(before, after, time) and time <= end
  claim rounds_due(before, end) == due_at(before, time).size + rounds_due(after, end)

  if before.size > 0 {
    spec last = before.size - 1
    counts_down(before[..last], after[..last], time, end)
    if before[last].due == time { has_one_round_fewer(before[last], after[last], end) }
  }
}

// The same, for one repeat that was due.
proof fn has_one_round_fewer(before: Repeat, after: Repeat, end: Millis) {
  require before.due <= end and after.due == before.due + before.period
  require after.period == before.period
  claim before.rounds_by(end) == 1 + after.rounds_by(end)
}

// ## The loads

// If the loads fit on the link, then so do the rounds, in any span of time.
proof fn fits_on_link(repeats: [Repeat], radio: Radio) {
  require sum_of_loads(repeats, radio) <= max_load
  claim every span: Millis { air_time_needed(repeats, span, radio) <= span }

  prove every span: Millis { air_time_needed(repeats, span, radio) <= span } by {
    loads_cover_air_time(repeats, span, radio)
  }
}

// The rounds take no larger a part of any span than their loads say.
proof fn loads_cover_air_time(repeats: [Repeat], span: Millis, radio: Radio) {
  claim air_time_needed(repeats, span, radio) * max_load <= sum_of_loads(repeats, radio) * span

  if repeats.last() is some(last) {
    loads_cover_air_time(repeats[..repeats.size - 1], span, radio)
    load_covers_air_time(last, span, radio)
  }
}

// The same, for one repeat. This holds because a load is rounded up.
proof fn load_covers_air_time(repeat: Repeat, span: Millis, radio: Radio) {
  spec air_ms = radio.air_time(repeat.request.size)
  spec share = load(repeat.request, repeat.period, radio)
  claim span / repeat.period * air_ms * max_load <= share * span
}
