// The simulated sensor, and the ways in which a caller can break it.
import ./block
import ./units { Degrees, Reading }

const loose_lag = 30  // seconds

pub type Condition =
  | ok
  | open   // A wire has broken, so there's no reading.
  | stuck  // It repeats its last reading.
  | loose  // It has fallen out of the block, and cools to the air around it.

pub type Sensor { pub condition: Condition = :ok, last: Reading = block.ambient }

pub fn Sensor.new() -> Sensor { Sensor {} }

// Measures the block, once each second.
pub fn Sensor.measure(edit self, truth: Reading) -> Reading? {
  @last = match @condition {
    :ok => truth
    :open => return none
    :stuck => @last
    :loose => @last - Degrees.units((@last - block.ambient).units.ceil_div(loose_lag))
  }

  @last
}
