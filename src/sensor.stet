// The simulated sensor, and the ways in which a caller can break it.
import random
import ./block
import ./figures { room_reading }
import ./units { Degrees, Reading }

const loose_lag = 30  // seconds
const max_noise: Degrees = 4

pub type Condition =
  | ok
  | noisy  // Each reading is off by a random amount.
  | open   // A wire has broken, so there's no reading.
  | stuck  // It repeats its last reading.
  | loose  // It has fallen out of the block, and cools to the air around it.

pub type Sensor {
  pub condition: Condition = :ok,
  pub readonly last: Reading = block.ambient,
  pub readonly last_condition: Condition = :ok,  // when it was last read
  noise: random.Rng,
}

// The seed is fixed, so the same commands always give the same readings.
pub fn Sensor.new() -> Sensor { Sensor { noise: random.new(1) } }

// Whether it has been mended since its last reading, which may have been far from the truth.
pub fn Sensor.is_stale(self) -> Bool {
  @last_condition is :stuck | :loose and @condition is :ok | :noisy
}

// What a loose sensor reads a second later, in hundredths of a degree. It loses a thirtieth of its
// lead over the room, rounded up.
pub spec fn loosened(reading: Int) -> Int { reading - (max(reading - room_reading, 0) + 29) / 30 }

// Whether this is the sensor a second later, in a block that's at `truth`.
pub spec fn Sensor.follows(self, before: Sensor, truth: Degrees) -> Bool {
  @condition == before.condition and match @condition {
    :ok => @last == truth
    :noisy => (@last - truth).abs() <= 4
    :open | :stuck => @last == before.last
    :loose => @last.units == loosened(before.last.units)
  }
}

// Measures the block, once each second.
pub fn Sensor.measure(edit self, truth: Reading) -> Reading? {
  require 20 <= truth <= 420
  claim @follows(old self, truth)
  claim result == if @condition is :open { none } else { @last }
  claim @last_condition == @condition

  @last_condition = @condition
  @last = match @condition {
    :ok => truth
    :noisy => truth + Degrees.units(@noise.between(-max_noise.units, max_noise.units))
    :open => return none
    :stuck => @last
    // Noise can leave it below the room. Warming from there would look like the heater's doing.
    :loose => @last - Degrees.units(max(@last - block.ambient, 0).units.ceil_div(loose_lag))
  }

  @last
}
