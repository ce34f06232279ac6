// What the radio would use if every reply were sent as soon as its job finished. Replies still
// share one link, so they take turns in the order that their jobs finished.
import ./clock { Millis, end_of_clock }
import ./meter { Bill, Meter }
import ./radio { Radio }
import ./timetable { Call }

// `unsent` is brought up to date only when a call comes, which is all that the meter's order needs.
pub type Baseline { meter: Meter, unsent: Heap<Call> = Heap() }

pub fn Baseline.new(radio: Radio) -> Baseline { Baseline { meter: Meter.new(radio) } }

pub fn Baseline.add(edit self, call: Call, now: Millis) {
  @send_until(now)
  @meter.record(call.app, now, 0)
  @unsent.push(call, finishes_before)
}

// Returns the bill as it will be once every reply is sent and the radio is asleep.
pub fn Baseline.final_bill(take self) -> Bill {
  @send_until(end_of_clock)
  @meter.final_bill()
}

fn Baseline.send_until(edit self, time: Millis) {
  while @unsent.peek() is some(call) and call.ready <= time {
    @meter.record(call.app, call.ready, call.air_ms)
    @unsent.pop(finishes_before)
  }
}

fn finishes_before(a: Call, b: Call) -> Bool { (a.ready, a.id) < (b.ready, b.id) }
