// These tests mostly send generated commands, in any order, to check what holds for all of them.
import ./block { Block, Delay, Lag }
import ./helpers { Script, Seconds, bench_after, play, play_watching, send, send_all, without }
import ./sensor { Condition }
import ./units { Percent, Power }

test "manual power heats the block" {
  var bench = Bench()
  expect send(edit bench, "POWER 25")
    == "OK time=0 mode=manual target=20.00 reading=20.00 power=25.00 tuning=never_run fault=none"
  expect send(edit bench, "STEP 10")
    == "OK time=10 mode=manual target=20.00 reading=20.00 power=25.00 tuning=never_run fault=none"
  expect send(edit bench, " step  3600 ")
    == "OK time=3610 mode=manual target=20.00 reading=120.00 power=25.00 tuning=never_run fault=none"
}

// ## Any commands in any order

fn breaks_something(command: Command) -> Bool {
  command is :set_heater(:dead) | :set_sensor(:open | :stuck | :loose)
}

// Plays all of the script that leaves the parts working.
fn expect_no_fault(take bench: Bench, script: Script) {
  play_watching(edit bench, without(script, breaks_something), (_, _, now) => {
    expect now.controller.mode is not :faulted(_)
  })
}

test "a healthy block never gets a fault" (lag: Lag, delay: Delay, script: Script) {
  expect_no_fault(Bench(Block(lag, delay)), script)
}

test "the hardest swings of power give the slowest and fastest blocks no fault" {
  var bench = Bench(Block(each(60, 300), each(5, 20)))
  send_all(edit bench, [each("SENSOR ok", "SENSOR noisy")])
  seconds = each(1, 19, 20, 21, 31, 40, 100, 3600)
  for _ in 0..10 {
    send_all(edit bench, ["POWER 100", "STEP {seconds}", "POWER 0", "STEP {seconds}"])
  }

  expect bench.controller.mode is :manual
}

test "after a reset, a mended block is healthy whatever came before" (
  lag: Lag,
  delay: Delay,
  before: Script,
  after: Script,
) {
  var bench = Bench(Block(lag, delay))
  play(edit bench, before)
  send_all(edit bench, ["SENSOR open", "STEP 1", "SENSOR ok", "HEATER ok", "STEP 1", "RESET"])
  expect_no_fault(bench, after)
}

// Each round may pass no time at all, so that a start can come straight after a change of sensor.
test "with a working sensor, AUTO and RUN only ever start from the block's real temperature" (
  rounds: List<(Condition, Seconds?)>,
) {
  var bench = bench_after(["PROGRAM 5 50/1/60", "POWER 100", "STEP 60"])
  for (condition, pause) in rounds {
    for line in ["SENSOR {condition.name}", "RESET"] { _ = send(edit bench, line) }
    if pause is some(seconds) { bench.run(seconds) }
    if condition is not :ok | :noisy { continue }

    for line in ["AUTO", "RUN"] {
      var trial = copy bench
      if send(edit trial, line).starts_with("OK") {
        expect trial.controller.reading is some(seen)
          and (seen - trial.block.temperature()).abs() <= 4
      }
    }
  }
}

test "a refused command changes nothing" (script: Script) {
  var bench = Bench()
  play_watching(edit bench, script, (event, before, now) => {
    if event is :refused(_) { expect now.controller == before }
  })
}

test "after any commands, a switch of mode doesn't make the power jump" (script: Script) {
  var bench = Bench()
  play_watching(edit bench, script, (event, _, now) => {
    if event is not :pause_over { return }
    var trial = copy now
    if send(edit trial, "MANUAL").starts_with("ERR") { return }
    expect send(edit trial, "AUTO").contains(" power={now.controller.power} ")
    trial.run(1)
    if trial.controller.mode is :faulted(_) { return }
    expect (trial.controller.power - now.controller.power).abs() <= 0.5
  })
}

test "whatever is sent, automatic keeps to its easing step in every second after a switch" (
  limit: Power,
  power: Power,
  script: Script,
) {
  var bench = bench_after(["LIMIT {limit}", "POWER {power}", "TARGET 300"]), step: Percent = 0

  // A STEP would pass seconds that this doesn't see, so only its pause is played.
  seen: Script = script.map(
    ((command, pause)) => (if command is :step(_) { Command.status } else { command }, pause)
  )
  play_watching(edit bench, [(:automatic, 3)] + seen, (event, before, now) => {
    if event is not :second { return }
    step = if before.mode is :automatic(_) { step + 0.5 } else { 0 }
    if step > 0 and now.controller.mode is not :faulted(_) {
      expect (now.controller.power - before.power).abs() <= step
    }
  })
}

test "after any commands, automatic is above the last limit given only as it eases down" (
  first_limit: Power,
  script: Script,
) {
  var bench = bench_after(["LIMIT {first_limit}", "TARGET 300", "AUTO"]), limit = first_limit
  play_watching(edit bench, script, (event, before, now) => {
    match event {
      :accepted(command) | :refused(command) => {
        if command is :set_limit(given) and before.outcome is not :running { limit = given }
      }
      :second => if now.controller.mode is :automatic(_) and now.controller.power > limit {
        expect before.mode is :automatic(regulator)
          and now.controller.power == before.power - regulator.max_change
      }
      :pause_over => {
        var asked = copy now
        expect send(edit asked, "LIMIT") == "OK limit={limit}"
      }
    }
  })
}
