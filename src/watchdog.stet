// Notices when the reading stops answering the heater, or falls faster than a block can cool.
//
// The block's rating says what power holds it at a given reading. More than that has to make the
// reading rise, and less has to make it fall. The watchdog adds up the difference, and doesn't time
// a spell of full power, so it also works at part power and can't be put off by short pauses.
import ./block { microdegrees_per_unit }
import ./figures {
  answering_move, fastest_lag, hundredths_per_power_unit, microdegrees_per_hundredth, noise_gap,
  reading_error, room_microdegrees, room_reading, uncounted_power,
}
import ./units { Degrees, Percent, Power, Reading }

const allowance: Percent = 5  // A difference this small isn't counted.
const answer: Degrees = 2     // The reading has answered once it has moved this far.

// Noise alone can put two readings this far apart.
const noise_spread: Degrees = 8

// In percent-seconds. The longest delay hides 2,000 of them, and the rest moves even the slowest
// block by 13 degrees, which is more than `answer` plus the sensor's noise.
const max_unanswered: Percent = 3_000

// How far a true reading can be from the block, by noise and rounding.
const max_error: Degrees = 4.01

// From the room to the top of the sensor's range. It's in microdegrees, so that it rounds just as
// the block does.
type Floor = Int where 20_000_000 <= it <= 500_000_000
const room: Floor = block.ambient.units * microdegrees_per_unit

pub type Alarm = fast_fall | no_rise | no_fall

pub type Watchdog {
  pub readonly heating: Tally = Tally {},
  pub readonly cooling: Tally = Tally {},
  pub readonly floor: Floor = room,  // the coolest that any block could be, after these readings
}

// Where the fastest block is a second later with its heater off, in microdegrees.
pub spec fn cooled(start: Int) -> Int { start - (start - room_microdegrees) / fastest_lag }

// The coolest and the hottest that a block with this true reading could be, in microdegrees.
pub spec fn coolest_at(reading: Int) -> Int { reading * microdegrees_per_hundredth - reading_error }

pub spec fn hottest_at(reading: Int) -> Int { reading * microdegrees_per_hundredth + reading_error }

// Whether no block could give this reading a second later, even through noise.
pub spec fn Watchdog.is_too_low(self, reading: Reading) -> Bool {
  hottest_at(reading.units) < cooled(@floor)
}

// How far the power is above what holds the reading, in hundredths of a percent.
spec fn surplus(power: Power, reading: Reading) -> Int {
  power.units - (reading.units - room_reading) / hundredths_per_power_unit
}

// What a tally comes to after one more second, in hundredths. It counts the push beyond 5 points,
// and starts again only when the reading has moved 2 degrees the right way.
spec fn Tally.total_after(self, push: Int, position: Int) -> Int {
  carried = if position >= @start.units + answering_move { 0 } else { @unanswered.units }
  max(carried + push - uncounted_power, 0)
}

// Whether this is the tally a second later. A new count is measured from where the reading is then,
// and an old one from no more than 8 degrees ahead of the reading.
spec fn Tally.follows(self, before: Tally, push: Int, position: Int) -> Bool {
  is_new = before.unanswered == 0 or position >= before.start.units + answering_move
  @unanswered.units == before.total_after(push, position)
    and @start.units
      == if is_new { position } else { min(before.start.units, position + noise_gap) }
}

pub spec fn Watchdog.follows(self, before: Watchdog, power: Power, reading: Reading) -> Bool {
  @heating.follows(before.heating, surplus(power, reading), reading.units)
    and @cooling.follows(before.cooling, -surplus(power, reading), -reading.units)
    and @floor == max(cooled(before.floor), coolest_at(reading.units))
}

pub spec fn Watchdog.heating_after(self, power: Power, reading: Reading) -> Int {
  @heating.total_after(surplus(power, reading), reading.units)
}

pub spec fn Watchdog.cooling_after(self, power: Power, reading: Reading) -> Int {
  @cooling.total_after(-surplus(power, reading), -reading.units)
}

pub fn Watchdog.new() -> Watchdog { Watchdog {} }

// Takes the power of the last second, and the reading at its end.
pub fn Watchdog.observe(edit self, power: Power, reading: Reading) -> Alarm? {
  @floor -= (@floor - room) / block.min_lag
  has_fallen_fast = (reading + max_error).units * microdegrees_per_unit < @floor
  @floor = max(@floor, (reading - max_error).units * microdegrees_per_unit)

  holding_power = block.holding_power(reading)
  has_not_risen = @heating.add(power - holding_power, reading)
  has_not_fallen = @cooling.add(holding_power - power, -reading)
  if has_fallen_fast { return :fast_fall }
  if has_not_risen { :no_rise } else if has_not_fallen { :no_fall } else { none }
}

// How much the heater has pushed one way since the reading last moved that way. For cooling, both
// are negated.
pub type Tally { pub readonly unanswered: Percent = 0, pub readonly start: Position = 0 }
  where 0 <= unanswered <= max_unanswered

type Push = Percent where -120 <= it <= 120
pub type Position = Degrees where -500 <= it <= 500

// Returns true if this push is more than may go unanswered.
fn Tally.add(edit self, push: Push, position: Position) -> Bool {
  if @unanswered == 0 or position >= @start + answer {
    @unanswered = 0
    @start = position
  }

  // A reading that has gone the wrong way needn't come all the way back to answer. The start keeps
  // its distance, or noise would pass for an answer.
  @start = min(@start, position + noise_spread)

  total = max(@unanswered + push - allowance, 0)
  if total > max_unanswered { return true }
  @unanswered = total
  false
}
