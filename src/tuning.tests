// Tuning runs, as a caller sees them. tuner.tests covers the swings and the gains they lead to.
import ./block { Block, Delay, Lag }
import ./helpers { UsefulTarget, bench_after, finish_run, peak, send, send_all, trough, tune_at }
import ./units { Power }

test "a run proposes gains, which aren't used until they're accepted" {
  var bench = bench_after(["TARGET 200"])
  for line in ["PROPOSAL", "ACCEPT"] { expect send(edit bench, line) == "ERR no_proposal" }

  expect send(edit bench, "TUNE").ends_with(" power=100.00 tuning=running fault=none")
  expect send(edit bench, "STEP 600").ends_with(" power=0.00 tuning=settled fault=none")
  expect send(edit bench, "GAINS") == "OK kp=0.5000 ki=0.0030 kd=0.0000"
  expect send(edit bench, "PROPOSAL")
    == "OK kp=2.4973 ki=0.0273 kd=16.4975 periods=42,42,42,42 heights=23.18,23.18,23.17,23.17"
  expect send(edit bench, "ACCEPT") == "OK kp=2.4973 ki=0.0273 kd=16.4975"
}

test "a later run replaces the proposal, and accepting it leaves the loop running" {
  var bench = bench_after(["TARGET 200", "AUTO", "TUNE", "STEP 600"])
  first = send(edit bench, "PROPOSAL")
  send_all(edit bench, ["TARGET 100", "TUNE", "STEP 1200"])
  second = send(edit bench, "PROPOSAL")
  expect second != first

  status = send(edit bench, "STATUS")
  expect status.contains(" mode=auto ")
  expect second.starts_with(send(edit bench, "ACCEPT"))
  expect send(edit bench, "STATUS") == status
}

test "tuned gains take any block from cold to its target, and hold it there" (
  lag: Lag,
  delay: Delay,
  target: UsefulTarget,
) {
  var bench = bench_after(tune_at(target) + ["STEP 3600", "AUTO"], Block(lag, delay))
  bench.run(2400)
  expect peak(bench, 2400) <= target + 5
  expect trough(bench, 600) >= target - 0.1 and peak(bench, 600) <= target + 0.1
}

test "a run that doesn't settle leaves the gains and the last proposal as they were" {
  var bench = bench_after(["TARGET 200", "TUNE", "STEP 600", "GAINS 1 0.01 2"])
  proposal = send(edit bench, "PROPOSAL")
  (lines, outcome): (List<Str>, Str) = each(
    (["SENSOR noisy", "TARGET 50", "TUNE"], "irregular"),
    (["TARGET 10", "TUNE"], "timed_out"),
    (["TUNE", "STEP 200", "ABORT"], "aborted"),
    (["TUNE", "STEP 200", "SENSOR open"], "faulted"),
    (["TUNE", "STEP 200", "SENSOR stuck"], "faulted"),
    (["TUNE", "STEP 200", "SENSOR loose"], "faulted"),
    (["TUNE", "STEP 200", "HEATER dead"], "faulted"),
  )
  send_all(edit bench, lines + ["STEP 3600"])
  expect send(edit bench, "STEP 1").contains(" power=0.00 tuning={outcome} ")
  expect send(edit bench, "GAINS") == "OK kp=1.0000 ki=0.0100 kd=2.0000"
  expect send(edit bench, "PROPOSAL") == proposal
}

// Where the reading crosses the target quickly, noise seldom makes the heater chatter.
test "a run that settles in spite of noise proposes nearly the same gains" {
  var bench = bench_after(["TARGET 200", "SENSOR noisy"]), settled = 0
  for _ in 0..100 {
    send_all(edit bench, ["TUNE", "STEP 1200"])
    if bench.controller.outcome is not :settled { continue }
    settled += 1
    send_all(edit bench, ["ACCEPT"])
    gains = bench.controller.gains
    expect 2 <= gains.kp <= 3 and 0.02 <= gains.ki <= 0.035 and 13 <= gains.kd <= 20
  }

  expect settled > 0
}

test "a run can't be disturbed, only aborted" {
  var bench = bench_after(["TARGET 200"])
  expect send(edit bench, "ABORT") == "ERR not_tuning"
  expect send(edit bench, "TUNE").contains(" mode=tune ")
  line = each("TUNE", "AUTO", "MANUAL", "RUN", "POWER 5", "TARGET 50", "GAINS 1 1 1", "ACCEPT")
  expect send(edit bench, line) == "ERR tuning"
}

test "a run that starts above the target starts with the heater off" {
  var bench = bench_after(["POWER 45", "STEP 3600", "TARGET 100"])
  expect send(edit bench, "TUNE").ends_with(" power=0.00 tuning=running fault=none")
}

// README.md has this figure.
test "a run at a low target gets a fast block much hotter than that" {
  expect (peak(bench_after(tune_at(50), Block(60, 20))) - 158).abs() <= 0.5
}

test "a run ends in the mode that it began in" {
  mode = each("manual", "auto")
  var bench = bench_after(["TARGET 200", "POWER 45", "STEP 3600", mode, "TUNE"])
  send_all(edit bench, [each("ABORT", "STEP 600")])
  expect send(edit bench, "STEP 3600").contains(" mode={mode} target=200.00 reading=200.00 ")
}

test "however a run ends, it gives back the power that it saved, or less if less holds the target" {
  mode = each("manual", "auto")
  (lines, outcome, power): (List<Str>, Str, Power) = each(
    (["TARGET 200", "TUNE"], "settled", 45),
    (["TARGET 300", "TUNE"], "settled", 45),
    (["TARGET 100", "TUNE"], "settled", 20),
    (["TARGET 50", "SENSOR noisy", "TUNE"], "irregular", 7.5),
    (["TARGET 10", "TUNE"], "timed_out", 0),
    (["TARGET 200", "TUNE", "STEP 50", "ABORT"], "aborted", 45),
    (["TARGET 199.99", "TUNE", "STEP 50", "ABORT"], "aborted", 44.99),
  )

  // With no ki the loop keeps its 45%, while the error takes its power above that.
  var bench = bench_after(["GAINS 1 0 0", "POWER 45", "TARGET 200", mode, "STEP 10"])
  expect (bench.controller.power > 45) == (mode == "auto")
  send_all(edit bench, lines)
  finish_run(edit bench)
  status = send(edit bench, "STATUS")
  expect status.contains(" mode={mode} ") and status.contains(" power={power} tuning={outcome} ")

  send_all(edit bench, ["TARGET 400", "STEP 1"])
  expect bench.controller.power == if mode == "auto" { power + 0.5 } else { power }
}

test "a run doesn't bring back the power of a warm-up by hand" {
  var bench = bench_after(["POWER 100", "STEP 100", "TARGET 200", "TUNE"])
  expect send(edit bench, "STEP 3600")
    .contains(" mode=manual target=200.00 reading=200.00 power=45.00 tuning=settled ")
  expect peak(bench) <= 215

  for (before, after) in [(100, 45), (30, 30)] {
    send_all(edit bench, ["POWER {before}", "TUNE"])
    expect send(edit bench, "ABORT").contains(" power={after}.00 ")
  }
}

test "a run doesn't bring back the power that the loop had for a hotter target" {
  var bench = bench_after(["TARGET 380", "AUTO", "STEP 3600", "STEP 3600", "TARGET 50", "TUNE"])
  expect send(edit bench, "STEP 900").contains(" tuning=running ")
  expect send(edit bench, "STEP 3600")
    .contains(" mode=auto target=50.00 reading=50.00 power=7.50 tuning=settled ")
  expect peak(bench) <= 75
}

test "a run that begins just after a takeover above the target gives back what holds the reading" {
  var bench = bench_after(["POWER 100", "STEP 30", "TARGET 50", "AUTO", "TARGET 400", "TUNE"])
  expect send(edit bench, "ABORT").contains(" mode=auto target=400.00 reading=62.18 power=10.54 ")

  // That may be more than the manual power was.
  bench = bench_after(["POWER 45", "STEP 3600", "POWER 10", "TARGET 100", "AUTO"])
  send_all(edit bench, ["TARGET 400", "TUNE"])
  expect send(edit bench, "ABORT").contains(" power=45.00 ")
}

test "a block that was holding its target doesn't sag after a run" {
  var bench = bench_after(["TARGET 200", "AUTO", "STEP 3600", "TUNE"])
  finish_run(edit bench)
  bench.run(1200)
  expect trough(bench, 1200) >= 185 and peak(bench, 1200) <= 215
}
