// What a radio does for a history of calls and replies. Only claims use this, so no history is kept
// as the server runs.
import ./clock { Millis }
import ./timetable { Call }

// An app hands something to the link at `time`. It comes from the phone if it has no air time.
pub data Use { app: Text, time: Int, air_ms: Int }

pub spec fn phone_use(app: Text, time: Millis) -> Use { Use { app, time, air_ms: 0 } }

pub spec fn reply_of(call: Call, time: Millis) -> Use {
  Use { app: call.app, time, air_ms: call.air_ms }
}

pub spec fn phone_uses(history: [Use]) -> [Use] { history.filter(each => each.air_ms == 0) }

pub spec fn replies(history: [Use]) -> [Use] { history.filter(each => each.air_ms != 0) }

pub spec fn is_in_order(history: [Use]) -> Bool {
  every i in 1..history.size { history[i - 1].time <= history[i].time }
}

pub spec fn has_none_after(history: [Use], time: Int) -> Bool {
  every each in history { each.time <= time }
}

// Returns when the last use is over. Each waits for the one before it.
pub spec fn end(history: [Use]) -> Int {
  last = history.last() else return 0
  earlier = history[..history.size - 1]
  (if earlier.is_empty() { last.time } else { max(end(earlier), last.time) }) + last.air_ms
}

// The radio wakes for the first use, and for each that follows a pause of more than its tail.
pub spec fn wakeups(history: [Use], tail_ms: Int) -> Int {
  if history.size <= 1 { return history.size }
  wakeups(history[..history.size - 1], tail_ms) + if last_pause(history) > tail_ms { 1 } else { 0 }
}

// Returns the time of the last use that woke the radio or came from the phone.
pub spec fn last_wakeup_or_phone_use(history: [Use], tail_ms: Int) -> Int {
  last = history.last() else return 0
  earlier = history[..history.size - 1]
  if last.air_ms == 0 or wakeups(history, tail_ms) > wakeups(earlier, tail_ms) { return last.time }
  last_wakeup_or_phone_use(earlier, tail_ms)
}

// The radio is idle in each pause, until it falls asleep.
pub spec fn idle_between(history: [Use], tail_ms: Int) -> Int {
  claim if tail_ms >= 0 and not history.is_empty() {
    result + tail_ms >= wakeups(history, tail_ms) * tail_ms
  }

  if history.size <= 1 { return 0 }
  idle_between(history[..history.size - 1], tail_ms) + min(last_pause(history), tail_ms)
}

spec fn last_pause(history: [Use]) -> Int {
  last = history.last() else return 0
  max(last.time - end(history[..history.size - 1]), 0)
}
