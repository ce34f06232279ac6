// One simulated phone, which belongs to one connection. Nothing here waits or uses a port.
import ./clock { Millis }

pub type Phone { pub readonly now: Millis = 0 }

pub fn Phone.new() -> Phone { Phone {} }

pub type Refusal = past_end_of_clock

pub fn Phone.advance(edit self, elapsed: Millis) {
  @now = Millis.of(@now + elapsed) else fail Refusal.past_end_of_clock
}
