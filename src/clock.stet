// The simulated clock counts whole milliseconds from the start of a connection.

// About three years, which is short enough that no count of energy can overflow.
pub const end_of_clock = 100_000_000_000

// A time on the clock, or a length of time.
pub type Millis = Int where 0 <= it <= end_of_clock
