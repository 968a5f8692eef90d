// A tuning run, by the relay method. The heater is full on below the target and off above it, which
// makes the block swing. The height and period of the swings then say what gains suit it.
import math { pi }
import ./pid { Gain, Gains, GainValue }
import ./units { Degrees, Power, Reading, Target }

// how far past the target the reading goes before the heater switches
const hysteresis: Degrees = 0.5
const swings_needed = 4
const max_swings = 20
const max_seconds = 3_600

// No block answers faster than this, so a shorter spell on or off is the sensor's noise.
const min_spell = 5

type Seconds = Int where 0 <= it <= max_seconds

// One cycle, from when the heater turns off until it turns off again.
pub data Swing { off: Seconds, on: Seconds, high: Reading, low: Reading }

pub fn Swing.period(self) -> Int { @off + @on }

pub fn Swing.height(self) -> Degrees { @high - @low }

// ## Judging the swings

// Four swings, none of them mere noise, whose periods and heights are all within 20% of each other.
pub spec fn are_regular(swings: [Swing]) -> Bool {
  swings.size == 4 and every a in swings {
    a.off >= 5 and a.on >= 5 and every b in swings {
      10 * (a.off + a.on) <= 12 * (b.off + b.on)
        and 10 * (a.high.units - a.low.units) <= 12 * (b.high.units - b.low.units)
    }
  }
}

// Gains, with the swings that they were worked out from.
pub type Proposal { pub readonly swings: List<Swing>, pub readonly gains: Gains }
  claim are_regular(@swings)

fn propose(swings: [Swing]) -> Proposal? {
  claim (result is not none) == are_regular(swings)
  claim if result is some(proposal) { proposal.swings == swings }

  if swings.size != swings_needed { return none }
  if swings.any(swing => min(swing.off, swing.on) < min_spell) { return none }
  if swings.any(a => swings.any(b => is_much_larger(a, b))) { return none }
  Proposal { swings, gains: gains_for(swings) }
}

// The heater switches on whole seconds, so even a steady block's six-second spell is sometimes
// seven. A tolerance under a sixth would fail some healthy blocks.
fn is_much_larger(a: Swing, b: Swing) -> Bool {
  a.period() * 10 > b.period() * 12 or a.height() * 10 > b.height() * 12
}

// The Tyreus-Luyben rule, which overshoots less than Ziegler-Nichols on a block with a long lag.
fn gains_for(swings: [Swing]) -> Gains {
  count = F64(swings.size)
  height = swings.sum(swing => F64(swing.height())) / count
  period = swings.sum(swing => balanced_period(swing)) / count

  // This gain would just keep the block swinging. The relay's own height is 100%.
  ultimate_gain = 4.0 * 100.0 / (pi * height)
  kp = ultimate_gain / 2.2
  Gains { kp: to_gain(kp), ki: to_gain(kp / (2.2 * period)), kd: to_gain(kp * period / 6.3) }
}

// The period that the swing would have if the heater were on for half of it. The rule assumes that,
// and near either end of the range the real period is so long that kd would make the loop unstable.
fn balanced_period(swing: Swing) -> F64 { F64(4 * swing.on * swing.off) / F64(swing.period()) }

fn to_gain(value: F64) -> Gain {
  rounded = GainValue.from_float(value, :half_even) else panic("a swing has a height and a period")
  Gain.of(rounded) else panic("a swing is at least a degree high, and at most an hour long")
}

// ## Making the swings

pub type Run {
  pub readonly target: Target,
  pub readonly is_heating: Bool,
  pub readonly seconds: Seconds = 0,
  pub readonly swings: List<Swing> = [],
  current: Swing? = none,  // There's none until the heater first turns off.
}
  claim if @current is some(swing) { swing.off + swing.on <= @seconds }

pub type Progress = running | settled(Proposal) | irregular | timed_out

pub fn Run.new(target: Target, reading: Reading) -> Run {
  Run { target, is_heating: reading < target }
}

pub fn Run.power(self) -> Power {
  if @is_heating { 100 } else { 0 }
}

// Takes this second's reading. Call it only until it returns something other than `:running`.
pub fn Run.advance(edit self, reading: Reading) -> Progress {
  // A proposal comes from this run's latest swings.
  claim if result is :settled(proposal) { proposal.swings == @swings.last_items(4) }

  if @seconds == max_seconds { return :timed_out }
  @seconds += 1
  if edit @current is some(swing) { swing.extend(reading, @is_heating) }

  if not @is_heating and reading <= @target - hysteresis {
    @is_heating = true
  } else if @is_heating and reading >= @target + hysteresis {
    @is_heating = false
    next = Swing { off: 0, on: 0, high: reading, low: reading }
    if replace(edit @current, next) is some(finished) {
      @swings.push(finished)
      if propose(@swings.last_items(swings_needed)) is some(proposal) { return :settled(proposal) }
      if @swings.size >= max_swings { return :irregular }
    }
  }

  :running
}

fn Swing.extend(edit self, reading: Reading, is_heating: Bool) {
  require @period() < max_seconds

  if is_heating { @on += 1 } else { @off += 1 }
  @high = max(@high, reading)
  @low = min(@low, reading)
}
