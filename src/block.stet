// The simulated heater block. Power reaches it after a delay, and it then approaches the
// temperature for that power along an exponential curve, whose time constant is the lag.
import ./figures {
  full_power, hundredths_per_power_unit, microdegrees_per_power_unit, room_microdegrees,
  room_reading,
}
import ./units { Degrees, Percent, Power, Reading }

pub const ambient: Reading = 20
const degrees_per_percent = 4  // so full power holds the block at 420 degrees

// By the rating that all blocks share. Noise can take it just outside the heater's range.
pub fn holding_power(reading: Reading) -> Percent {
  Percent.units((reading - ambient).units / degrees_per_percent)
}

// The nearest that the heater can come to that.
pub fn heater_power_for(temperature: Reading) -> Power { holding_power(temperature).clamp(0, 100) }

// Whether this power would hold a block no hotter than the temperature, or else is off.
pub spec fn holds_at_most(power: Power, temperature: Degrees) -> Bool {
  power == 0 or room_reading + hundredths_per_power_unit * power.units <= temperature.units
}

pub const min_lag = 60
pub type Lag = Int where min_lag <= it <= 300  // seconds
pub type Delay = Int where 5 <= it <= 20       // seconds

pub const default_lag: Lag = 180
pub const default_delay: Delay = 10

// From the room's 20 degrees to full power's 420. It's finer than a reading, or a slow change would
// be rounded away each second.
pub type Microdegrees = Int where 20_000_000 <= it <= 420_000_000
pub const microdegrees_per_unit = 10_000

pub type Block {
  pub readonly lag: Lag,
  pub readonly in_transit: Deque<Power>,  // the power of the last `delay` seconds, oldest first
  pub readonly microdegrees: Microdegrees = ambient.units * microdegrees_per_unit,
}
  claim 5 <= @in_transit.size <= 20

// In hundredths of a percent-second.
pub spec fn Block.power_in_transit(self) -> Int {
  claim 0 <= result <= full_power * @in_transit.size

  @in_transit.items().sum(power => power.units)
}

pub fn Block.new(lag: Lag = default_lag, delay: Delay = default_delay) -> Block {
  var in_transit = Deque<Power>()
  for _ in 0..delay { in_transit.push_back(0) }

  Block { lag, in_transit }
}

pub fn Block.temperature(self) -> Degrees {
  claim 20 <= result <= 420

  Degrees.units((@microdegrees + microdegrees_per_unit / 2) / microdegrees_per_unit)
}

// Whether this is the block a second later. No heat is made or lost on the way to it.
pub spec fn Block.follows(self, before: Block, power: Power) -> Bool {
  settles_at = room_microdegrees + microdegrees_per_power_unit * before.in_transit[0].units
  gap = settles_at - before.microdegrees
  @lag == before.lag
    and @microdegrees == before.microdegrees + gap / @lag
    and @in_transit.items() == before.in_transit.items()[1..] + [power]
}

// Runs the heater for one second.
pub fn Block.heat(edit self, power: Power) {
  claim @follows(old self, power)

  @in_transit.push_back(power)
  arriving = @in_transit.pop_front() else panic("one was just added")
  settles_at = (ambient.units + arriving.units * degrees_per_percent) * microdegrees_per_unit
  @microdegrees += (settles_at - @microdegrees) / @lag
}
