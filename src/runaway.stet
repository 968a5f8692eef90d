// How hot the block can get once its sensor is stuck or loose. Nothing here runs.
//
// Such a reading never rises, so the watchdog's count never starts again. Heat beyond what holds
// the block at `level` is all counted, and a fault comes within a second of 3,000 percent-seconds.
// So the block gets at most 3,100 of them, and each is worth 4 degrees divided by its lag.
//
// Temperatures are in microdegrees, and powers in hundredths of a percent.
import ./bench { Bench }
import ./block { Block, Lag }
import ./figures {
  answering_move, full_power, max_count, microdegrees_per_hundredth, microdegrees_per_power_unit,
  room_microdegrees, slowest_lag,
}
import ./units { Power, Reading }

// The power that the watchdog doesn't count holds a block 20 degrees over its reading. This is
// that, and a degree for rounding.
const level_margin = 21_000_000

// The count, and the second of full power that takes it over.
const max_let_through = max_count + full_power

// That power's heat, in microdegree-seconds. It's 3,100 percent-seconds at 4 degrees each.
const max_extra_heat = 12_400 * 1_000_000

// **No runaway.** Take any moment at which the sensor is stuck or loose. The level is 21 degrees
// over its last reading, or the hottest that the power already on its way will make the block. Time
// and commands keep the block contained at that level, until the sensor is changed or a fault is
// reset.
pub proof fn starts_contained(bench: Bench) {
  require bench.sensor.condition is :stuck | :loose, has_seen_last_reading(bench)

  claim is_contained(bench, max(lowest_level(bench), coming_peak(bench.block)))

  peak_is_highest(bench.block.lag, bench.block.microdegrees, bench.block.in_transit.items())
}

// A contained block is at most 12,400 / lag degrees over its level.
pub proof fn contained_is_bounded(bench: Bench, level: Int) {
  require is_contained(bench, level)

  claim (bench.block.microdegrees - level) * bench.block.lag <= max_extra_heat
}

// The sensor's last reading can't still restart the count. This always holds.
pub spec fn has_seen_last_reading(bench: Bench) -> Bool {
  tally = bench.controller.watchdog.heating
  bench.controller.mode is :faulted(_)
    or tally.unanswered == 0
    or bench.sensor.last.units < tally.start.units + answering_move
}

pub spec fn lowest_level(bench: Bench) -> Int {
  bench.sensor.last.units * microdegrees_per_hundredth + level_margin
}

pub spec fn is_contained(bench: Bench, level: Int) -> Bool {
  block = bench.block
  counted = bench.controller.watchdog.heating.unanswered.units
  bench.sensor.condition is :stuck | :loose
    and has_seen_last_reading(bench)
    and lowest_level(bench) <= level
    and (coming_peak(block) - level) * block.lag <= microdegrees_per_power_unit * max_let_through
    and (bench.controller.mode is :faulted(_)
      or (destination(block) - level) * block.lag <= microdegrees_per_power_unit * counted)
}

// ## Looking past the delay

// Where the block will be once the power that's on its way has arrived.
spec fn destination(block: Block) -> Int {
  after_all(block.lag, block.microdegrees, block.in_transit.items())
}

// The hottest that it will be until then.
pub spec fn coming_peak(block: Block) -> Int {
  hottest(block.lag, block.microdegrees, block.in_transit.items())
}

// Where this power would hold the block.
spec fn held_by(power: Power) -> Int {
  room_microdegrees + microdegrees_per_power_unit * power.units
}

spec fn after_one(lag: Lag, start: Int, power: Power) -> Int {
  start + (held_by(power) - start) / lag
}

spec fn after_all(lag: Lag, start: Int, powers: [Power]) -> Int {
  if powers.size == 0 {
    start
  } else {
    after_all(lag, after_one(lag, start, powers[0]), powers[1..])
  }
}

spec fn hottest(lag: Lag, start: Int, powers: [Power]) -> Int {
  if powers.size == 0 { return start }
  max(start, hottest(lag, after_one(lag, start, powers[0]), powers[1..]))
}

proof fn peak_is_highest(lag: Lag, start: Int, powers: [Power]) {
  claim max(start, after_all(lag, start, powers)) <= hottest(lag, start, powers)

  if powers.size > 0 {
    peak_is_highest(lag, after_one(lag, start, powers[0]), powers[1..])
  }
}

proof fn one_more_power(lag: Lag, start: Int, powers: [Power], power: Power) {
  claim after_all(lag, start, powers + [power])
    == after_one(lag, after_all(lag, start, powers), power)
  claim hottest(lag, start, powers + [power])
    == max(hottest(lag, start, powers), after_all(lag, start, powers + [power]))

  if powers.size > 0 {
    one_more_power(lag, after_one(lag, start, powers[0]), powers[1..], power)
  }
}

proof fn delay_moves_on(before: Block, after: Block, power: Power) {
  require after.follows(before, power)

  claim destination(after) == after_one(before.lag, destination(before), power)
  claim coming_peak(after) <= max(coming_peak(before), destination(after))
  claim destination(before) <= coming_peak(before)

  one_more_power(before.lag, after.microdegrees, before.in_transit.items()[1..], power)
  peak_is_highest(before.lag, before.microdegrees, before.in_transit.items())
}

// ## One second

// A second adds no more heat over the level than its power is over what holds the level, apart
// from rounding, which adds no more than the slowest lag.
proof fn heat_is_counted(lag: Lag, start: Int, power: Power, level: Int) {
  claim (after_one(lag, start, power) - level) * lag
    <= max((start - level) * lag, 0) + held_by(power) - level + slowest_lag
}

pub proof fn stays_contained(before: Bench, after: Bench, level: Int) {
  require is_contained(before, level), after.follows(before)

  claim is_contained(after, level)

  power = before.power_given()
  delay_moves_on(before.block, after.block, power)
  heat_is_counted(before.block.lag, destination(before.block), power, level)
}
