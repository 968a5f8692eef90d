import ./bench { TrendSize }
import ./block { Block, Delay, Lag }
import ./helpers {
  Script, Seconds, UsefulTarget, bench_after, peak, play, play_watching, send, send_all, trough,
  tune_at, tuned_and_holding, without,
}
import ./sensor { Condition }
import ./units { Degrees, Percent, Power }

test "manual power heats the block" {
  var bench = Bench()
  expect send(edit bench, "POWER 25")
    == "OK time=0 mode=manual target=20.00 reading=20.00 power=25.00 tuning=never_run fault=none"
  expect send(edit bench, "STEP 10")
    == "OK time=10 mode=manual target=20.00 reading=20.00 power=25.00 tuning=never_run fault=none"
  expect send(edit bench, " step  3600 ")
    == "OK time=3610 mode=manual target=20.00 reading=120.00 power=25.00 tuning=never_run fault=none"
}

// ## Tuning

test "a run proposes gains, which aren't used until they're accepted" {
  var bench = bench_after(["TARGET 200"])
  for line in ["PROPOSAL", "ACCEPT"] { expect send(edit bench, line) == "ERR no_proposal" }

  expect send(edit bench, "TUNE").ends_with(" power=100.00 tuning=running fault=none")
  expect send(edit bench, "STEP 600").ends_with(" power=0.00 tuning=settled fault=none")
  expect send(edit bench, "GAINS") == "OK kp=0.5000 ki=0.0030 kd=0.0000"
  expect send(edit bench, "PROPOSAL")
    == "OK kp=2.4973 ki=0.0273 kd=16.4975 periods=42,42,42,42 heights=23.18,23.18,23.17,23.17"
  expect send(edit bench, "ACCEPT") == "OK kp=2.4973 ki=0.0273 kd=16.4975"
}

test "a later run replaces the proposal, and accepting it leaves the loop running" {
  var bench = bench_after(["TARGET 200", "AUTO", "TUNE", "STEP 600"])
  first = send(edit bench, "PROPOSAL")
  send_all(edit bench, ["TARGET 100", "TUNE", "STEP 1200"])
  second = send(edit bench, "PROPOSAL")
  expect second != first

  status = send(edit bench, "STATUS")
  expect status.contains(" mode=auto ")
  expect second.starts_with(send(edit bench, "ACCEPT"))
  expect send(edit bench, "STATUS") == status
}

test "tuned gains take any block from cold to its target, and hold it there" (
  lag: Lag,
  delay: Delay,
  target: UsefulTarget,
) {
  var bench = bench_after(tune_at(target) + ["STEP 3600", "AUTO"], Block(lag, delay))
  bench.run(2400)
  expect peak(bench, 2400) <= target + 5
  expect trough(bench, 600) >= target - 0.1 and peak(bench, 600) <= target + 0.1
}

test "a run that doesn't settle leaves the gains and the last proposal as they were" {
  var bench = bench_after(["TARGET 200", "TUNE", "STEP 600", "GAINS 1 0.01 2"])
  proposal = send(edit bench, "PROPOSAL")
  (lines, outcome): (List<Str>, Str) = each(
    (["SENSOR noisy", "TARGET 50", "TUNE"], "irregular"),
    (["TARGET 10", "TUNE"], "timed_out"),
    (["TUNE", "STEP 200", "ABORT"], "aborted"),
    (["TUNE", "STEP 200", "SENSOR open"], "faulted"),
    (["TUNE", "STEP 200", "SENSOR stuck"], "faulted"),
    (["TUNE", "STEP 200", "SENSOR loose"], "faulted"),
    (["TUNE", "STEP 200", "HEATER dead"], "faulted"),
  )
  send_all(edit bench, lines + ["STEP 3600"])
  expect send(edit bench, "STEP 1").contains(" power=0.00 tuning={outcome} ")
  expect send(edit bench, "GAINS") == "OK kp=1.0000 ki=0.0100 kd=2.0000"
  expect send(edit bench, "PROPOSAL") == proposal
}

// Where the reading crosses the target quickly, noise seldom makes the heater chatter.
test "a run that settles in spite of noise proposes nearly the same gains" {
  var bench = bench_after(["TARGET 200", "SENSOR noisy"]), settled = 0
  for _ in 0..100 {
    send_all(edit bench, ["TUNE", "STEP 1200"])
    if bench.controller.outcome is not :settled { continue }
    settled += 1
    send_all(edit bench, ["ACCEPT"])
    gains = bench.controller.gains
    expect 2 <= gains.kp <= 3 and 0.02 <= gains.ki <= 0.035 and 13 <= gains.kd <= 20
  }

  expect settled > 0
}

test "a run can't be disturbed, only aborted" {
  var bench = bench_after(["TARGET 200"])
  expect send(edit bench, "ABORT") == "ERR not_tuning"
  expect send(edit bench, "TUNE").contains(" mode=tune ")
  line = each("TUNE", "AUTO", "MANUAL", "RUN", "POWER 5", "TARGET 50", "GAINS 1 1 1", "ACCEPT")
  expect send(edit bench, line) == "ERR tuning"
}

test "a run that starts above the target starts with the heater off" {
  var bench = bench_after(["POWER 45", "STEP 3600", "TARGET 100"])
  expect send(edit bench, "TUNE").ends_with(" power=0.00 tuning=running fault=none")
}

test "a run ends in the mode that it began in" {
  mode = each("manual", "auto")
  var bench = bench_after(["TARGET 200", "POWER 45", "STEP 3600", mode, "TUNE"])
  send_all(edit bench, [each("ABORT", "STEP 600")])
  expect send(edit bench, "STEP 3600").contains(" mode={mode} target=200.00 reading=200.00 ")
}

// Steps to the second in which the run ends.
fn finish_run(edit bench: Bench) {
  while bench.controller.outcome is :running { bench.run(1) }
}

test "however a run ends, it gives back the power that it saved, or less if less holds the target" {
  mode = each("manual", "auto")
  (lines, outcome, power): (List<Str>, Str, Power) = each(
    (["TARGET 200", "TUNE"], "settled", 45),
    (["TARGET 300", "TUNE"], "settled", 45),
    (["TARGET 100", "TUNE"], "settled", 20),
    (["TARGET 50", "SENSOR noisy", "TUNE"], "irregular", 7.5),
    (["TARGET 10", "TUNE"], "timed_out", 0),
    (["TARGET 200", "TUNE", "STEP 50", "ABORT"], "aborted", 45),
    (["TARGET 199.99", "TUNE", "STEP 50", "ABORT"], "aborted", 44.99),
  )

  // With no ki the loop keeps its 45%, while the error takes its power above that.
  var bench = bench_after(["GAINS 1 0 0", "POWER 45", "TARGET 200", mode, "STEP 10"])
  expect (bench.controller.power > 45) == (mode == "auto")
  send_all(edit bench, lines)
  finish_run(edit bench)
  status = send(edit bench, "STATUS")
  expect status.contains(" mode={mode} ") and status.contains(" power={power} tuning={outcome} ")

  send_all(edit bench, ["TARGET 400", "STEP 1"])
  expect bench.controller.power == if mode == "auto" { power + 0.5 } else { power }
}

test "a run doesn't bring back the power of a warm-up by hand" {
  var bench = bench_after(["POWER 100", "STEP 100", "TARGET 200", "TUNE"])
  expect send(edit bench, "STEP 3600")
    .contains(" mode=manual target=200.00 reading=200.00 power=45.00 tuning=settled ")
  expect peak(bench) <= 215

  for (before, after) in [(100, 45), (30, 30)] {
    send_all(edit bench, ["POWER {before}", "TUNE"])
    expect send(edit bench, "ABORT").contains(" power={after}.00 ")
  }
}

test "a run doesn't bring back the power that the loop had for a hotter target" {
  var bench = bench_after(["TARGET 380", "AUTO", "STEP 3600", "STEP 3600", "TARGET 50", "TUNE"])
  expect send(edit bench, "STEP 900").contains(" tuning=running ")
  expect send(edit bench, "STEP 3600")
    .contains(" mode=auto target=50.00 reading=50.00 power=7.50 tuning=settled ")
  expect peak(bench) <= 75
}

test "a block that was holding its target doesn't sag after a run" {
  var bench = bench_after(["TARGET 200", "AUTO", "STEP 3600", "TUNE"])
  finish_run(edit bench)
  bench.run(1200)
  expect trough(bench, 1200) >= 185 and peak(bench, 1200) <= 215
}

// ## The limit

test "the limit is read back as it was set, and a bad one is refused" {
  var bench = Bench()
  expect send(edit bench, "LIMIT") == "OK limit=100.00"
  expect send(edit bench, "LIMIT 62.5") == "OK limit=62.50"
  for bad in ["100.01", "1.005", "1 2", "-0.01", "off"] {
    expect send(edit bench, "LIMIT {bad}") == "ERR bad_argument"
  }

  expect send(edit bench, "LIMIT") == "OK limit=62.50"
  expect send(edit bench, "LIMIT 0") == "OK limit=0.00"
}

test "manual power isn't limited" {
  var bench = bench_after(["LIMIT 30", "POWER 80"])
  expect send(edit bench, "STEP 10")
    == "OK time=10 mode=manual target=20.00 reading=20.00 power=80.00 tuning=never_run fault=none"
}

test "a tuning run isn't limited, and the limit can't be set during one" {
  var bench = bench_after(["LIMIT 30", "TARGET 200"])
  expect send(edit bench, "TUNE").contains(" power=100.00 ")
  expect send(edit bench, "LIMIT 50") == "ERR tuning"
  expect send(edit bench, "LIMIT 101") == "ERR bad_argument"
  expect send(edit bench, "LIMIT") == "OK limit=30.00"
  expect send(edit bench, "STEP 320").contains(" tuning=settled ")
  expect send(edit bench, "PROPOSAL").starts_with("OK kp=2.4973 ki=0.0273 kd=16.4975 ")
}

test "the limit can be set during a fault, and a reset keeps it" {
  var bench = bench_after(["SENSOR open", "STEP 1"])
  expect send(edit bench, "LIMIT 40") == "OK limit=40.00"
  send_all(edit bench, ["SENSOR ok", "STEP 1", "RESET"])
  expect send(edit bench, "LIMIT") == "OK limit=40.00"
}

test "a limited warm-up reaches its target without overshoot" {
  var bench = bench_after(tune_at(200) + ["LIMIT 60", "AUTO"])
  expect send(edit bench, "STEP 60").contains(" reading=67.55 power=60.00 ")
  expect send(edit bench, "STEP 1740").contains(" reading=200.00 power=45.00 ")
  expect bench.recent_samples(1800).all(sample => sample.power <= 60)
  expect peak(bench, 1800) <= 201
}

test "too low a limit leaves the block short with no fault, and raising it doesn't overshoot" {
  var bench = tuned_and_holding(200)
  send_all(edit bench, ["LIMIT 30"])
  expect send(edit bench, "STATUS").contains(" power=45.00 ")
  expect send(edit bench, "STEP 1").contains(" power=30.00 ")
  expect send(edit bench, "STEP 3600")
    .ends_with(" reading=140.00 power=30.00 tuning=settled fault=none")
  send_all(edit bench, ["LIMIT 100"])
  expect send(edit bench, "STEP 3600").contains(" reading=200.00 power=45.00 ")
  expect peak(bench) <= 205
}

fn recent_powers(bench: Bench, seconds: TrendSize) -> List<Power> {
  bench.recent_samples(seconds).map(sample => sample.power)
}

test "a new limit takes effect in the next second, as far as the easing step allows" {
  (lines, lowest): (List<Text>, Power) = each(
    (["STEP 1"], 79.5),
    (["STEP 30"], 84.5),
    (["STEP 138"], 30.5),
    (["STEP 139"], 30),
    (["STEP 199"], 0),
    (["TUNE", "ABORT"], 79.5),
  )
  limit: Power = each(0, 30)
  var bench = bench_after(["GAINS 1 0 0", "TARGET 400", "POWER 80", "AUTO"] + lines)
  send_all(edit bench, ["LIMIT {limit}", "STEP 1"])
  expect bench.controller.power == max(limit, lowest)
}

test "a takeover from above the limit doesn't jump, and stops at the limit" {
  switch: Text = each("AUTO", "RUN")
  (manual, powers): (Power, List<Power>) = each(
    (80, [79.5, 78.5, 77]),
    (30.51, [30.01, 30, 30]),
    (30.5, [30, 30, 30]),
    (30.01, [30, 30, 30]),
  )
  var bench =
    bench_after(["GAINS 100 0.01 0", "TARGET 400", "PROGRAM 400 400/600/0", "POWER {manual}"])
  send_all(edit bench, each(["LIMIT 30", switch], [switch, "LIMIT 30"]))
  expect bench.controller.power == manual
  bench.run(3)
  expect recent_powers(bench, 3) == powers
}

test "a takeover from above the limit eases all the way down to it" {
  var bench = bench_after(tune_at(200) + ["PROGRAM 400 200/600/0", "LIMIT 30", "POWER 80"])
  expect send(edit bench, each("AUTO", "RUN")).contains(" power=80.00 ")
  bench.run(15)
  expect recent_powers(bench, 15)
    == [79.5, 78.5, 77, 75, 72.5, 69.5, 66, 62, 57.5, 52.5, 47, 41, 34.5, 30, 30]
}

test "a loop that's easing in eases down to a lowered limit, but one that has eased in is cut at once" {
  var bench = bench_after(tune_at(200) + ["POWER 80", "AUTO"])
  expect send(edit bench, "STEP 2").contains(" power=81.50 ")
  send_all(edit bench, ["LIMIT 30", "STEP 3"])
  expect recent_powers(bench, 3) == [80, 78, 75.5]
  send_all(edit bench, ["LIMIT 100", "STEP 3600", "LIMIT 0"])
  expect send(edit bench, "STEP 1").contains(" power=0.00 ")
}

// The loop has no second between LIMIT and TUNE, so it still has its 45% when the run begins.
test "a tuning run goes back to automatic within the limit, and to manual with all its power" {
  (mode, power): (Text, Power) = each(("AUTO", 30), ("MANUAL", 45))
  var bench = bench_after(["TARGET 200", "POWER 45", "STEP 3600", mode, "STEP 600", "LIMIT 30"])
  send_all(edit bench, ["TUNE", each("ABORT", "STEP 1")])
  finish_run(edit bench)
  expect bench.controller.power == power
}

test "with no ki, the loop gets its power back when the limit is raised" {
  var bench = bench_after(["GAINS 1 0 0", "TARGET 200", "POWER 45", "AUTO", "LIMIT 30"])
  expect send(edit bench, "STEP 3600").contains(" reading=140.00 power=30.00 ")
  send_all(edit bench, ["LIMIT 100", "STEP 3600"])
  expect (bench.sensor.last - 200).abs() <= 0.1
}

test "any tuned block settles where the limit lets it, and overshoots by at most 5 once it's lifted" (
  lag: Lag,
  delay: Delay,
  target: UsefulTarget,
  limit: Power,
) {
  var bench = tuned_and_holding(target, Block(lag, delay), tuned_at: target)
  send_all(edit bench, ["LIMIT {limit}", "STEP 3600"])
  expect (bench.sensor.last - min(target, Degrees.units(2000 + 4 * limit.units))).abs() <= 0.1
  send_all(edit bench, ["LIMIT 100", "STEP 3600"])
  expect (bench.sensor.last - target).abs() <= 0.1
  expect peak(bench) <= target + 5
}

// ## Any commands in any order

fn breaks_something(command: Command) -> Bool {
  command is :set_heater(:dead) | :set_sensor(:open | :stuck | :loose)
}

// Plays all of the script that leaves the parts working.
fn expect_no_fault(take bench: Bench, script: Script) {
  play_watching(edit bench, without(script, breaks_something), (_, _, now) => {
    expect now.controller.mode is not :faulted(_)
  })
}

test "a healthy block never gets a fault" (lag: Lag, delay: Delay, script: Script) {
  expect_no_fault(Bench(Block(lag, delay)), script)
}

test "the hardest swings of power give the slowest and fastest blocks no fault" {
  var bench = Bench(Block(each(60, 300), each(5, 20)))
  send_all(edit bench, [each("SENSOR ok", "SENSOR noisy")])
  seconds = each(1, 19, 20, 21, 31, 40, 100, 3600)
  for _ in 0..10 {
    send_all(edit bench, ["POWER 100", "STEP {seconds}", "POWER 0", "STEP {seconds}"])
  }

  expect bench.controller.mode is :manual
}

test "after a reset, a mended block is healthy whatever came before" (
  lag: Lag,
  delay: Delay,
  before: Script,
  after: Script,
) {
  var bench = Bench(Block(lag, delay))
  play(edit bench, before)
  send_all(edit bench, ["SENSOR open", "STEP 1", "SENSOR ok", "HEATER ok", "STEP 1", "RESET"])
  expect_no_fault(bench, after)
}

// Each round may pass no time at all, so that a start can come straight after a change of sensor.
test "with a working sensor, AUTO and RUN only ever start from the block's real temperature" (
  rounds: List<(Condition, Seconds?)>,
) {
  var bench = bench_after(["PROGRAM 5 50/1/60", "POWER 100", "STEP 60"])
  for (condition, pause) in rounds {
    for line in ["SENSOR {condition.name}", "RESET"] { _ = send(edit bench, line) }
    if pause is some(seconds) { bench.run(seconds) }
    if condition is not :ok | :noisy { continue }

    for line in ["AUTO", "RUN"] {
      var trial = copy bench
      if send(edit trial, line).starts_with("OK") {
        expect trial.controller.reading is some(seen)
          and (seen - trial.block.temperature()).abs() <= 4
      }
    }
  }
}

test "a refused command changes nothing" (script: Script) {
  var bench = Bench()
  play_watching(edit bench, script, (event, before, now) => {
    if event is :refused(_) { expect now.controller == before }
  })
}

test "after any commands, a switch of mode doesn't make the power jump" (script: Script) {
  var bench = Bench()
  play_watching(edit bench, script, (event, _, now) => {
    if event is not :pause_over { return }
    var trial = copy now
    if send(edit trial, "MANUAL").starts_with("ERR") { return }
    expect send(edit trial, "AUTO").contains(" power={now.controller.power} ")
    trial.run(1)
    if trial.controller.mode is :faulted(_) { return }
    expect (trial.controller.power - now.controller.power).abs() <= 0.5
  })
}

test "whatever is sent, automatic keeps to its easing step in every second after a switch" (
  limit: Power,
  power: Power,
  script: Script,
) {
  var bench = bench_after(["LIMIT {limit}", "POWER {power}", "TARGET 300"]), step: Percent = 0

  // A STEP would pass seconds that this doesn't see, so only its pause is played.
  seen: Script = script.map(
    ((command, pause)) => (if command is :step(_) { Command.status } else { command }, pause)
  )
  play_watching(edit bench, [(:automatic, 3)] + seen, (event, before, now) => {
    if event is not :second { return }
    step = if before.mode is :automatic(_) { step + 0.5 } else { 0 }
    if step > 0 and now.controller.mode is not :faulted(_) {
      expect (now.controller.power - before.power).abs() <= step
    }
  })
}

test "after any commands, automatic is above the last limit given only as it eases down" (
  first_limit: Power,
  script: Script,
) {
  var bench = bench_after(["LIMIT {first_limit}", "TARGET 300", "AUTO"]), limit = first_limit
  play_watching(edit bench, script, (event, before, now) => {
    match event {
      :accepted(command) | :refused(command) => {
        if command is :set_limit(given) and before.outcome is not :running { limit = given }
      }
      :second => if now.controller.mode is :automatic(_) and now.controller.power > limit {
        expect before.mode is :automatic(regulator)
          and now.controller.power == before.power - regulator.max_change
      }
      :pause_over => {
        var asked = copy now
        expect send(edit asked, "LIMIT") == "OK limit={limit}"
      }
    }
  })
}
