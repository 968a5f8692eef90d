// The PID loop, which sets power from the present, accumulated and changing error.
import ./block { holds_at_most }
import ./figures { full_power_reading, hundredths_per_power_unit, room_reading }
import ./units { Percent, Power, Reading, Target }

pub type GainValue = Decimal(4)
pub type Gain = GainValue where 0 <= it <= 100_000

pub data Gains {
  kp: Gain,  // percent for each degree of error
  ki: Gain,  // percent for each degree of error, each second
  kd: Gain,  // percent for each degree per second that the reading moves
}

// Sluggish, but stable on every block that the flags allow.
pub const factory_gains = Gains { kp: 0.5, ki: 0.003, kd: 0 }

// A new loop may move the power this far in its first second, and each second adds as much again
// to that step. So the steps are 0.5 points, 1, 1.5 and so on.
const easing: Power = 0.5

// The terms are in millionths of a percent, which is a gain's unit times a reading's.
const term_per_unit = 10_000
const full_power_term = 100_000_000

// Ten-thousandths of a degree per second.
type Slope = Int where -5_000_000 <= it <= 5_000_000
const slope_per_unit = 100
const slope_smoothing = 4  // seconds, so that noise doesn't thrash the heater

// A block goes on falling for its delay after the loop has begun to catch it, and takes as long
// again to answer the catch. So cooling lasts for twice the longest delay at or below the target.
const cooling_seconds = 40
type CoolingLeft = Int where 0 <= it <= cooling_seconds

pub type Loop {
  accumulated: Int,      // the integral term, which `accumulated_power` gives as a power
  cools_below: Reading,  // A target that's lower than this starts the cooling.
  cooling_left: CoolingLeft = 0,
  slope: Slope = 0,
  pub readonly max_change: Power = easing,  // how far the power may move in the next second
} where 0 <= accumulated <= full_power_term

// Starts as if the loop itself had arrived at this power, so it carries on from there.
pub fn Loop.new(power: Power, cools_below: Reading) -> Loop {
  claim result.accumulated_power() == power and result.max_change == 0.5

  Loop { accumulated: power.units * term_per_unit, cools_below }
}

// Starts from a manual power. No more than holds the reading counts as accumulated, whichever way
// the block is to go. The error asks for the rest, and lets go of it in time.
pub fn Loop.taking_over(gains: Gains, target: Target, reading: Reading, power: Power) -> Loop {
  claim result.max_change == 0.5

  // **No old power.** Above the target it starts with just the power that holds the reading.
  // Otherwise it starts with that or the manual power, whichever is lower.
  spec accumulated = result.accumulated_power().units
  spec holds_reading = (reading.units.clamp(room_reading, full_power_reading) - room_reading)
    / hundredths_per_power_unit
  claim if gains.ki > 0 and reading > target { accumulated == holds_reading }
  claim if gains.ki > 0 and reading <= target { accumulated == min(holds_reading, power.units) }
  claim if gains.ki == 0 { accumulated == power.units }

  // With no ki, nothing would build the accumulated power up again as the block got there.
  var kept = power
  if gains.ki > 0 {
    holding = block.heater_power_for(reading)
    kept = if reading > target { holding } else { min(power, holding) }
  }

  // The block has to cool to any target that's below this reading, just as if that target had been
  // lowered. So a takeover above the target starts the cooling, in the loop's first second.
  Loop(kept, cools_below: reading)
}

// The power that the loop would ask for if there were no error.
pub fn Loop.accumulated_power(self) -> Power {
  claim result.units == @accumulated / 10_000

  Percent.units(@accumulated / term_per_unit)
}

// ## Each second

// What the loop is told each second.
pub data Input {
  target: Target,
  reading: Reading,
  last_reading: Reading,
  power: Power,
  limit: Power,
}

// In hundredths of a degree. It's positive while the block is too cold.
fn Input.error(self) -> Int { (@target - @reading).units }

pub fn Loop.next_power(edit self, gains: Gains, input: Input) -> Power {
  // **No jump.** Every move is eased, even one down to the limit.
  claim (result - input.power).abs() <= old @max_change
  claim @max_change == min(old @max_change + 0.5, 100)

  // **The limit.** The power is above it only as it comes down by the whole step.
  claim result <= input.limit or result == input.power - old @max_change
  claim if gains.ki > 0 { @accumulated_power() <= input.limit }

  // **No old power.** From when the target is lowered until the reading has come down to it, the
  // loop stores no more than holds the reading.
  claim @cools_below == input.target
  claim if input.target < old @cools_below
      or (old @cooling_left > 0 and input.reading > input.target) {
    @cooling_left > 0 and (gains.ki == 0 or holds_at_most(@accumulated_power(), input.reading))
  }

  // The slope gets at least a quarter nearer to the reading's rate, so a still reading has none in
  // the end.
  spec rate = 100 * (input.reading - input.last_reading).units
  claim 4 * (@slope - rate).abs() <= 3 * (old @slope - rate).abs()

  @smooth_slope(input)
  @count_cooling(input)
  max_accumulated = @max_accumulated_power(gains, input).units * term_per_unit
  @accumulated = min(@accumulated, max_accumulated)

  // The power mustn't jump, so the easing outranks the limit.
  demand = @demand(gains, input)
  power = @ease(input.power, toward: min(demand, input.limit))

  if not is_held_back(input.error(), demand, power) {
    @accumulated = (@accumulated + gains.ki.units * input.error()).clamp(0, max_accumulated)
  }

  power
}

// The slope is the reading's and not the error's, so a new target gives it no kick.
fn Loop.smooth_slope(edit self, input: Input) {
  rise = (input.reading - input.last_reading).units * slope_per_unit

  // It's what is left of the gap that's rounded down, so the gap closes altogether.
  @slope = rise + (@slope - rise) * (slope_smoothing - 1) / slope_smoothing
}

// Starts the cooling again if the target has been lowered, or else counts a second of it.
fn Loop.count_cooling(edit self, input: Input) {
  if input.target < @cools_below {
    @cooling_left = cooling_seconds
  } else if @cooling_left > 0 and input.reading <= input.target {
    @cooling_left -= 1
  }

  @cools_below = input.target
}

// No more is stored than the limit lets out. While the block cools, no more is stored than holds
// it, or what was right for a hotter block would come out as overshoot in the next warm-up.
fn Loop.max_accumulated_power(self, gains: Gains, input: Input) -> Power {
  if gains.ki == 0 { return 100 }  // Nothing would build it up again.
  if @cooling_left == 0 { return input.limit }
  min(input.limit, block.heater_power_for(input.reading))
}

// What the three terms ask for together, which may be far outside the heater's range.
fn Loop.demand(self, gains: Gains, input: Input) -> Percent {
  present = gains.kp.units * input.error()
  changing = -gains.kd.units * @slope / slope_per_unit
  Percent.units((present + @accumulated + changing) / term_per_unit)
}

// Moves the power as far as this second's step allows, and widens the step for the next.
fn Loop.ease(edit self, power: Power, toward: Percent) -> Power {
  eased = toward.clamp(max(power - @max_change, 0), min(power + @max_change, 100))
  @max_change = min(@max_change + easing, 100)
  eased
}

// Whether the heater is giving less of a correction than the loop asked for. Error that it can't
// act on mustn't pile up, or it would come out later as overshoot.
fn is_held_back(error: Int, demand: Percent, power: Power) -> Bool {
  if error > 0 { power < demand } else { power > demand }
}
