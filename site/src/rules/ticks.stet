// The game's time passes in whole ticks, so the same taps always play out in the same way.

pub const ticks_per_second = 50

// This rounds up, so that a countdown shows 0 only when it has run out.
pub fn seconds_in(ticks: Int) -> Int { ticks.ceil_div(ticks_per_second) }

expect [0, 1, 50, 51].map(seconds_in) == [0, 1, 1, 2]
