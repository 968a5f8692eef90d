import ./block { Delay }
import ./helpers { Script, peak, play, play_watching, send, send_all, tuned_and_holding, without }
import ./protocol { Command }
import ./units { Degrees, Percent, Power, Target }
import ./commands

type FalseReading = stuck | loose
type Control = manual | auto | tune

// This is tighter than the proved bound, since it allows for the heat that the block loses. Nothing
// does worse than full power from the level, for as long as the watchdog allows at the last
// reading.
fn worst_case(bench: Bench, delay: Delay) -> F64 {
  var ahead = copy bench
  ahead.heater = :dead
  ahead.run(delay)
  reading = F64(bench.sensor.last)
  level = max(reading + 21.0, F64(peak(ahead, delay + 1)))  // from now until the delay is over
  if level >= 420.0 { return 420.0 }
  seconds = 3000.0 / ((400.0 - reading) / 4.0) + 1.0
  420.01 - (420.0 - level) * (1.0 - 1.0 / F64(bench.block.lag)).pow(seconds)
}

test "whenever the sensor breaks, no commands take the block past its worst case" (
  lag: Lag,
  delay: Delay,
  target: Target,
  control: Control,
  before: Script,
  condition: FalseReading,
  after: Script,
) {
  var bench = Bench(Block(lag, delay))
  send_all(edit bench, ["TARGET {target}", "AUTO", "STEP 600", control.name])
  play(edit bench, before)
  send_all(edit bench, ["SENSOR {condition.name}"])
  limit = worst_case(bench, delay)
  flat_out: Script = [(:abort, 1), (:set_heater(:ok), 1), (:manual, 1), (:set_power(100), 120)]
  script = without(after + flat_out, command => command is :reset | :set_sensor(_))
  play_watching(edit bench, script, (event, _, now) => {
    if event is :accepted(:step(seconds)) { expect F64(peak(now, seconds)) <= limit }
    if event is :second { expect F64(peak(now, 1)) <= limit }
  })
}

test "creeping up under the allowance and then going flat out comes close to the worst case" {
  delay: Delay = each(5, 20)
  var bench = Bench(Block(each(60, 180, 300), delay))
  power = each(0, 20, 45, 70)
  send_all(edit bench, ["POWER {power}", "STEP 3600", "SENSOR stuck"])
  limit = worst_case(bench, delay)
  send_all(edit bench, ["POWER {power + 5}", "STEP 3600", "POWER 100", "STEP 300"])

  // The level has a degree to spare, and this may leave up to a second of the count unused.
  slack = 1.0 + (420.0 - limit) / F64(bench.block.lag)
  expect limit - slack <= F64(peak(bench, 300)) <= limit
  expect bench.controller.mode is :faulted(:no_rise)
}

type WarmTarget = Target where it >= 50

test "a loose sensor is noticed on any block and in any mode, with no change of target" (
  lag: Lag,
  delay: Delay,
  target: WarmTarget,
  control: Control,
) {
  var bench = tuned_and_holding(target, Block(lag, delay), tuned_at: target)
  send_all(edit bench, [control.name, "SENSOR loose"])
  limit = worst_case(bench, delay)
  bench.run(1800)
  expect F64(peak(bench, 1800)) <= limit
  expect bench.controller.mode is :faulted(_)
}

table seconds_allowed(whole_degrees: Int) -> Int? {
  200..=500 => 5
  100..=199 => 10
  50..=99   => 30
  else      => none
}

// `meanwhile` has the commands for each second. A reset just before leaves no earlier readings.
test "a loose sensor turns the heater off in time, on any block and whatever is sent" (
  lag: Lag,
  delay: Delay,
  start: Power,
  is_noisy: Bool,
  before: Script,
  is_just_reset: Bool,
  meanwhile: List<List<Command>>,
) {
  var bench = Bench(Block(lag, delay))
  send_all(edit bench, [if is_noisy { "SENSOR noisy" } else { "SENSOR ok" }])
  send_all(edit bench, ["POWER {start}", "STEP 3600"])
  play(edit bench, before)
  if is_just_reset {
    send_all(edit bench, ["SENSOR open", "STEP 1", "SENSOR ok", "STEP 1", "RESET"])
  }

  send_all(edit bench, ["SENSOR loose"])
  seconds = seconds_allowed(bench.sensor.last.units / 100) else return
  for second in 0..seconds {
    if bench.controller.mode is :faulted(_) { break }
    if meanwhile.get(second) is some(sent) {
      for command in sent {
        if command is :set_sensor(_) | :step(_) { continue }
        _ = commands.run(edit bench, command) catch _ {}
      }
    }

    bench.run(1)
  }

  expect bench.controller.mode is :faulted(_) and bench.controller.power == 0
}

// README.md has this table.
test "how hot a broken sensor lets a tuned block get from 200" {
  (lag, delay, loose, stuck): (Lag, Delay, Int, Int) =
    each((60, 5, 203, 341), (60, 20, 202, 341), (180, 10, 202, 263), (300, 20, 201, 241))
  (lines, expected, fault): (List<Str>, Int, Str) =
    each((["SENSOR loose"], loose, "fast_fall"), (["SENSOR stuck", "TARGET 400"], stuck, "no_rise"))
  var bench = tuned_and_holding(200, Block(lag, delay))
  send_all(edit bench, lines)
  bench.run(600)
  expect (peak(bench, 600) - Degrees(expected)).abs() <= 0.5
  expect send(edit bench, "STATUS").ends_with(" fault={fault}")
}

test "at 5% or less a loose sensor goes unnoticed, and the block stays at or under 40 degrees" {
  power = each(0, 2, 5)
  var bench = Bench(Block(each(60, 300)))
  send_all(edit bench, ["POWER {power}", "STEP 3600"])
  for line in ["SENSOR loose", "STEP 3600", "STEP 3600"] {
    send_all(edit bench, [line])
    expect peak(bench) <= 40
  }

  expect bench.controller.mode is :manual
}

test "at just over 5% a loose sensor is noticed, slowly" {
  (power, seconds): (Percent, Int) = each((5.01, 300_001), (6, 3001), (10, 601))
  var bench = Bench()
  send_all(edit bench, ["SENSOR loose", "POWER {power}"])
  while bench.time < seconds - 1 {
    bench.run(min(seconds - 1 - bench.time, 3600))
    expect peak(bench) <= Degrees.units(2000 + 4 * power.units)
  }

  expect bench.controller.mode is :manual
  expect send(edit bench, "STEP 1").ends_with(" fault=no_rise")
}
