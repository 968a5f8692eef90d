import ./bench { Bench, Heater }
import ./block { Block, Delay, Lag }
import ./helpers { Seconds, send, send_all }

// Returns the first alarm within an hour, and the second at which it came.
fn first_alarm(reading: Reading, power_at: fn(Int) -> Power) -> (Alarm, Int)? {
  var watchdog = Watchdog()
  for second in 1..=3600 {
    if watchdog.observe(power_at(second), reading) is some(alarm) { return (alarm, second) }
  }

  none
}

test "the harder the heater pushes a still reading, the sooner the alarm" {
  expect first_alarm(20, _ => 100) == (:no_rise, 32)
  expect first_alarm(20, _ => 15) == (:no_rise, 301)
  expect first_alarm(200, _ => 100) == (:no_rise, 61)
  expect first_alarm(200, _ => 0) == (:no_fall, 76)
}

test "a still reading is fine at about the power that holds it" {
  power: Power = each(40, 45, 50)
  expect first_alarm(200, _ => power) is none
}

test "short pauses don't put off the alarm for long" {
  expect first_alarm(20, second => if second % 10 == 0 { 0 } else { 100 }) == (:no_rise, 35)
}

test "a reading that has gone the wrong way answers by coming back ten degrees" {
  (power, away, back, alarm): (Power, Reading, Reading, Alarm?) = each(
    (100, 150, 160, none),
    (100, 150, 159.99, :no_rise),
    (0, 250, 240, none),
    (0, 250, 240.01, :no_fall),
  )
  var watchdog = Watchdog()
  _ = watchdog.observe(power, 200)
  for _ in 0..40 { _ = watchdog.observe(power, away) }

  expect List.filled_by(40, _ => watchdog.observe(power, back)).last() == some(alarm)
}

// ## What a fault may blame

// The power during a second, and the reading at its end.
type Second { power: Power, reading: Reading }

// Goes back over the last 3,000 percent-seconds that pushed one way, and returns the most that the
// reading moved that way during them. The direction is 1 for heating, and -1 for cooling.
fn largest_answer(history: [Second], direction: Int) -> Degrees {
  var pushed = 0, furthest: Degrees = -500, largest: Degrees = 0
  for second in reverse history {
    furthest = max(furthest, second.reading * direction)
    largest = max(largest, furthest - second.reading * direction)
    pushed += direction * (second.power.units - (second.reading.units - 2000) / 4) - 500
    if pushed > 300_000 { return largest }
  }

  panic("the fault came with less than 3,000 percent-seconds to blame")
}

type Breakage = dead | stuck | loose

// Ten degrees is more than noise can explain.
test "no fault blames power that moved the reading ten degrees the right way" (
  lag: Lag,
  delay: Delay,
  start: Power,
  is_noisy: Bool,
  outages: List<(Breakage, Power, Seconds, Power)>,
) {
  var bench = Bench(Block(lag, delay)), history = List<Second>()
  mend: List<Str> = ["HEATER ok", if is_noisy { "SENSOR noisy" } else { "SENSOR ok" }]
  send_all(edit bench, mend + ["POWER {start}", "STEP 3600"])
  for (breakage, power, seconds, next_power) in outages {
    line = if breakage is :dead { "HEATER dead" } else { "SENSOR {breakage.name}" }
    send_all(edit bench, [line, "POWER {power}"])
    for second in 0..seconds + 200 {
      if second == seconds { send_all(edit bench, ["POWER {next_power}"]) }
      if second == seconds + 1 { send_all(edit bench, mend) }

      given = bench.controller.power
      bench.run(1)
      history.push(Second { power: given, reading: bench.sensor.last })
      if bench.controller.mode is :faulted(fault) {
        if fault is not :fast_fall {
          expect largest_answer(history, if fault is :no_rise { 1 } else { -1 }) < 10
        }

        send_all(edit bench, ["RESET"])
        history.clear()
      }
    }
  }
}

// ## A fall that no block could make

// How far the last reading is below anything that an earlier one allows. Both may be 4 degrees out,
// and the fastest block loses a sixtieth of its lead over the room each second.
fn shortfall(readings: [Reading]) -> F64 {
  highest = F64(readings.last() else panic("there's a reading")) + 4.0
  var worst = -500.0, kept = 1.0
  for earlier in reverse readings[..readings.size - 1] {
    kept *= 59.0 / 60.0
    worst = max(worst, 20.0 + (F64(earlier) - 4.0 - 20.0) * kept - highest)
  }

  worst
}

test "fast_fall is given when another alarm is due in the same second" {
  (power, seconds, other): (Power, Int, Alarm) = each((100, 34, :no_rise), (0, 1200, :no_fall))
  var watchdog = Watchdog()
  for _ in 0..seconds { expect watchdog.observe(power, 50) is none }

  // This second neither answers the count nor adds to it.
  (idle, top, bottom): (Power, Reading, Reading) = if other is :no_rise {
    (12.5, 50, 41)
  } else {
    (4.75, 59, 50)
  }

  expect watchdog.observe(idle, top) is none

  var unaware = Watchdog { ..watchdog, floor: room }
  expect unaware.observe(power, bottom) == other
  expect watchdog.observe(power, bottom) == :fast_fall
}

type Wired = ok | noisy | stuck | loose

test "fast_fall comes just when the readings since the last reset can't all be true" (
  lag: Lag,
  delay: Delay,
  start: Power,
  spells: List<(Wired, Heater, Power, Seconds)>,
) {
  var bench = Bench(Block(lag, delay))
  send_all(edit bench, ["POWER {start}", "STEP 3600"])
  var readings: List<Reading> = [bench.sensor.last]
  for (sensor, heater, power, seconds) in spells {
    send_all(edit bench, ["SENSOR {sensor.name}", "HEATER {heater.name}", "POWER {power}"])
    for _ in 0..seconds {
      is_fast_fall = send(edit bench, "STEP 1").ends_with(" fault=fast_fall")
      readings.push(bench.sensor.last)

      // Readings are rounded, which leaves three hundredths of a degree open.
      gap = shortfall(readings.last_items(600))
      expect if is_fast_fall { gap > 0.0 } else { gap < 0.03 }
      if send(edit bench, "RESET").starts_with("OK") { readings.clear() }
    }
  }
}
