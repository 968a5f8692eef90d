// The figures that claims are written in. No running code may use them. It has constants of its
// own, so that a slip in one of those breaks a proof instead of changing the claim to match.
//
// A reading is in hundredths of a degree, a power in hundredths of a percent, and the block's own
// temperature in microdegrees.

// ## The block

pub const room_reading = 2000
pub const room_microdegrees = 20_000_000
pub const microdegrees_per_hundredth = 10_000

pub const full_power = 10_000
pub const full_power_reading = 42_000  // where that holds the block

// How much higher each hundredth of a percent holds the block.
pub const hundredths_per_power_unit = 4
pub const microdegrees_per_power_unit = 40_000

pub const fastest_lag = 60   // seconds
pub const slowest_lag = 300  // seconds

// ## The sensor and the watchdog

// How far a true reading can be from the block, in microdegrees. It's the noise, and the rounding.
pub const reading_error = 4_010_000

// How far apart noise alone can put two readings.
pub const noise_gap = 800

// How far a reading has to move to answer the heater.
pub const answering_move = 200

// How far the power can be from what holds the reading without being counted.
pub const uncounted_power = 500

// The most power that may go unanswered, added up over its seconds. It's 3,000 percent-seconds.
pub const max_count = 300_000

// ## The loop

// How much each easing step is larger than the last.
pub const step_growth = 50
