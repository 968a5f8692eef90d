// The controller. It knows the block only by the readings that it's given, one each second.
import ./units { Power, Reading }

pub type Controller { pub readonly reading: Reading, pub readonly power: Power = 0 }

pub fn Controller.new(reading: Reading) -> Controller { Controller { reading } }

pub fn Controller.set_power(edit self, power: Power) { @power = power }

// Takes this second's reading, and decides the power for the next second.
pub fn Controller.sample(edit self, reading: Reading) { @reading = reading }
