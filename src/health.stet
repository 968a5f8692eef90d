// Why a healthy block never gets a fault. Nothing here runs.
//
// Power that the watchdog counts as unanswered has gone somewhere. Either it's still on its way, or
// it has moved the block by less than the reading shows through its noise. The first is at most
// 2,000 percent-seconds and the second about 750, so the count never reaches 3,000.
//
// The watchdog's floor starts at or under the block, and cools at least as fast. Only a reading
// less its largest error can lift it, so it stays under the block, and no true reading is too low.
import ./bench { Bench }
import ./block { Block }
import ./figures {
  full_power, max_count, microdegrees_per_hundredth, microdegrees_per_power_unit, reading_error,
  room_microdegrees, slowest_lag,
}
import ./units { Power, Reading }
import ./watchdog { Watchdog, coolest_at, hottest_at }

// The most that the fastest block moves in a second, in microdegrees. It's a sixtieth of its range
// of 400 degrees, rounded up.
const fastest_move = 6_700_000

// This holds at the start, and after any reset with working parts. It lasts until one is broken.
pub spec fn is_healthy(bench: Bench) -> Bool {
  has_working_parts(bench)
    and bench.controller.mode is not :faulted(_)
    and explains(bench.block, bench.controller.watchdog)
}

pub spec fn has_working_parts(bench: Bench) -> Bool {
  bench.heater is :ok and bench.sensor.condition is :ok | :noisy
}

// The heat in the block and on its way there, over what it holds at `start`, in
// microdegree-seconds.
spec fn heat_above(block: Block, start: Int) -> Int {
  block.lag * (block.microdegrees - start) + block.power_in_transit() * microdegrees_per_power_unit
}

// Whether the block accounts for all that the watchdog has counted, and is at or above its floor.
spec fn explains(block: Block, watchdog: Watchdog) -> Bool {
  heating = watchdog.heating
  cooling = watchdog.cooling  // Its start is negated.
  put_in = heat_above(block, coolest_at(heating.start.units))
  held_back = full_power * block.in_transit.size * microdegrees_per_power_unit
    - heat_above(block, hottest_at(-cooling.start.units))
  watchdog.floor <= block.microdegrees
    and (heating.unanswered == 0
      or heating.unanswered.units * microdegrees_per_power_unit <= put_in)
    and (cooling.unanswered == 0
      or cooling.unanswered.units * microdegrees_per_power_unit <= held_back)
}

// A second's step is divided by the lag, so rounding loses no more heat than the slowest lag.
proof fn heat_is_conserved(before: Block, after: Block, power: Power) {
  require after.follows(before, power)

  claim power.units
    <= after.power_in_transit()
    <= power.units + full_power * (after.in_transit.size - 1)
  claim (after.microdegrees - before.microdegrees).abs() <= fastest_move
  claim every start: Int {
    gain = room_microdegrees + power.units * microdegrees_per_power_unit - before.microdegrees
    (heat_above(after, start) - heat_above(before, start) - gain).abs() <= slowest_lag
  }
}

// A second with a true reading raises no alarm, and the block accounts for the new count too.
proof fn stays_explained(
  before: Block,
  after: Block,
  watchdog: Watchdog,
  next: Watchdog,
  power: Power,
  reading: Reading,
) {
  require explains(before, watchdog), after.follows(before, power)
  require (reading.units * microdegrees_per_hundredth - after.microdegrees).abs() <= reading_error

  claim not watchdog.is_too_low(reading)
  claim watchdog.heating_after(power, reading) <= max_count
  claim watchdog.cooling_after(power, reading) <= max_count
  claim if next.follows(watchdog, power, reading) { explains(after, next) }

  heat_is_conserved(before, after, power)
}

pub proof fn stays_healthy(before: Bench, after: Bench) {
  require after.follows(before)

  claim if is_healthy(before) { is_healthy(after) }

  if is_healthy(before) {
    stays_explained(
      before.block, after.block, before.controller.watchdog, after.controller.watchdog,
      before.controller.power, after.sensor.last,
    )
  }
}
