const small: Radio = Radio { wake_uj: 1001, active_mw: 7, idle_mw: 3, tail_ms: 10, bytes_per_ms: 1 }

// Each use is an app, a time and an air time.
fn bill_for(uses_of_radio: [(Str, Int, Int)]) -> Bill {
  var meter = Meter.new(small)
  for (app, time, air_ms) in uses_of_radio { meter.record(app, time, air_ms) }
  meter.final_bill()
}

test "an unused radio costs nothing" { expect bill_for([]).total() == 0 }

test "one reply costs a wakeup, its air time and a whole tail" {
  expect bill_for([("a", 5, 2)]).shares == Map.of_pairs([("a", 1001 + 2 * 7 + 10 * 3)])
}

test "the apps in a burst share its wakeup and its tail, and the first pays the odd microjoule" {
  bill = bill_for([("a", 0, 2), ("b", 2, 1), ("a", 3, 1)])
  expect bill.shares == Map.of_pairs([("a", 516 + 3 * 7), ("b", 515 + 7)])
}

test "a use during another waits for the link, and joins its burst" {
  bill = bill_for([("a", 0, 5), ("b", 1, 5), ("c", 10, 0)])
  expect (bill.wakeups, bill.active_ms, bill.idle_ms) == (1, 10, 10)
}

test "a use at the very end of the tail needs no wakeup, and a later one does" {
  expect bill_for([("a", 0, 0), ("b", 10, 0)]).shares == Map.of_pairs([("a", 1031), ("b", 30)])
  expect bill_for([("a", 0, 0), ("b", 11, 0)]).shares == Map.of_pairs([("a", 1031), ("b", 1031)])
}

test "a burst pays for idle time only until the next one begins" {
  expect bill_for([("a", 0, 0), ("b", 4, 0)]).shares == Map.of_pairs([("a", 1013), ("b", 30)])
}
