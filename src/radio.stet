// The model of a phone's radio. Energy is in microjoules, which are milliwatts times milliseconds,
// so every amount is a whole number.

pub const max_reply_size = 16 << 20

pub type ReplySize = Int where 0 <= it <= max_reply_size
pub type WakeEnergy = Int where 0 <= it <= 10_000_000
pub type Milliwatts = Int where 0 <= it <= 100_000
pub type Tail = Int where 0 <= it <= 3_600_000
pub type Speed = Int where 1 <= it <= 10_000_000

// How long a reply keeps the link busy, in milliseconds.
pub type AirTime = Int where 1 <= it <= max_reply_size

pub data Radio {
  wake_uj: WakeEnergy,    // what it takes to wake from sleep
  active_mw: Milliwatts,  // its power while a reply is on the air
  idle_mw: Milliwatts,    // its power while it's awake with nothing to carry
  tail_ms: Tail,          // how long it stays awake after it was last used
  bytes_per_ms: Speed,
}

// Round numbers of the size that has been measured on LTE phones.
pub const lte: Radio = Radio {
  wake_uj: 300_000,
  active_mw: 1_700,
  idle_mw: 1_000,
  tail_ms: 10_000,
  bytes_per_ms: 1_000,
}

// Even an empty reply has a header to carry.
pub fn Radio.air_time(self, size: ReplySize) -> AirTime {
  claim result * @bytes_per_ms >= size
  claim result == 1 or (result - 1) * @bytes_per_ms < size

  max(size.ceil_div(@bytes_per_ms), 1)
}

expect [0, 1, 1000, 1001].map(size => lte.air_time(size)) == [1, 1, 1, 2]
