// The simulated sensor, and the ways in which a caller can break it.
import ./units { Reading }

pub type Condition =
  | ok
  | open  // A wire has broken, so there's no reading.

pub type Sensor { pub condition: Condition = :ok }

// Measures the block, once each second.
pub fn Sensor.measure(edit self, truth: Reading) -> Reading? {
  match @condition {
    :ok => truth
    :open => none
  }
}
