part of phone

// Each repeat that moves on has one round fewer to come.
proof fn counts_down(before: [Repeat], after: [Repeat], time: Int, end: Millis) {
  require moves_on(before, after, time) and time <= end
  claim rounds_due(before, end) == due_at(before, time).size + rounds_due(after, end)

  if before.size > 0 {
    spec last = before.size - 1
    counts_down(before[..last], after[..last], time, end)
    if before[last].due == time { has_one_round_fewer(before[last], after[last], end) }
  }
}

proof fn has_one_round_fewer(before: Repeat, after: Repeat, end: Millis) {
  require before.due <= end and after.due == before.due + before.period
  require after.period == before.period
  claim before.rounds_by(end) == 1 + after.rounds_by(end)
}
