// How soon a loose sensor turns the heater off. Nothing here runs.
//
// A loose reading cools twice as fast as the watchdog's floor, whatever the block and the power do.
// So the two can be followed ahead on their own, until the reading is too low.
import ./bench { Bench }
import ./sensor { loosened }
import ./watchdog { cooled, coolest_at, hottest_at }

// **Loose sensor.** Take any moment at which the sensor is loose. Time and commands keep the bench
// due by the same deadline, until the sensor is changed or a fault is reset.
pub proof fn starts_due(bench: Bench) {
  require bench.sensor.condition is :loose

  claim if bench.sensor.last >= 200 { is_due(bench, bench.time + 5) }
  claim if bench.sensor.last >= 100 { is_due(bench, bench.time + 10) }
  claim if bench.sensor.last >= 50 { is_due(bench, bench.time + 30) }

  falls_behind_in_time(bench.controller.watchdog.floor, bench.sensor.last.units)
}

// By its deadline, the heater is off.
pub proof fn due_is_off(bench: Bench, deadline: Int) {
  require is_due(bench, deadline), bench.time >= deadline

  claim bench.controller.mode is :faulted(_) and bench.controller.power == 0
}

// Whether there's a fault, or there will be one by this time.
pub spec fn is_due(bench: Bench, deadline: Int) -> Bool {
  floor = bench.controller.watchdog.floor
  bench.controller.mode is :faulted(_)
    or (bench.sensor.condition is :loose
      and falls_behind(floor, bench.sensor.last.units, deadline - bench.time))
}

// Whether a loose reading, in hundredths of a degree, gets too low within this many seconds.
spec fn falls_behind(floor: Int, reading: Int, seconds: Int) -> Bool {
  if seconds <= 0 { return false }
  next = loosened(reading)
  hottest_at(next) < cooled(floor)
    or falls_behind(max(cooled(floor), coolest_at(next)), next, seconds - 1)
}

// The same, but only at the last second, and for a floor that no reading lifts.
spec fn ends_behind(floor: Int, reading: Int, seconds: Int) -> Bool {
  if seconds <= 0 { return hottest_at(reading) < floor }
  ends_behind(cooled(floor), loosened(reading), seconds - 1)
}

proof fn lifting_only_helps(low: Int, floor: Int, reading: Int, seconds: Int) {
  require low <= floor, seconds >= 1

  claim if ends_behind(low, reading, seconds) { falls_behind(floor, reading, seconds) }

  next = loosened(reading)
  if seconds > 1 {
    lifting_only_helps(cooled(low), max(cooled(floor), coolest_at(next)), next, seconds - 1)
  }
}

// This holds for any floor, even just after a reset, since the first loose reading sets one.
// The readings are `starts_due`'s 200, 100 and 50 degrees, in hundredths.
proof fn falls_behind_in_time(floor: Int, reading: Int) {
  claim if reading >= 20_000 { falls_behind(floor, reading, 5) }
  claim if reading >= 10_000 { falls_behind(floor, reading, 10) }
  claim if reading >= 5_000 { falls_behind(floor, reading, 30) }

  first = loosened(reading)
  low = coolest_at(first)
  prove if reading >= 5_000 { ends_behind(low, first, 29) } by {
    unfold ends_behind(low, first, 29) 30
  }

  lifting_only_helps(low, max(cooled(floor), low), first, 4)   // from 200
  lifting_only_helps(low, max(cooled(floor), low), first, 9)   // from 100
  lifting_only_helps(low, max(cooled(floor), low), first, 29)  // from 50
}
