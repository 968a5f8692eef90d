// The limit on the loop's power.
import ./bench { Bench, TrendSize }
import ./block { Block, Delay, Lag }
import ./helpers {
  UsefulTarget, bench_after, finish_run, peak, send, send_all, tune_at, tuned_and_holding,
}
import ./units { Degrees, Power }

test "the limit is read back as it was set, and a bad one is refused" {
  var bench = Bench()
  expect send(edit bench, "LIMIT") == "OK limit=100.00"
  expect send(edit bench, "LIMIT 62.5") == "OK limit=62.50"
  for bad in ["100.01", "1.005", "1 2", "-0.01", "off"] {
    expect send(edit bench, "LIMIT {bad}") == "ERR bad_argument"
  }

  expect send(edit bench, "LIMIT") == "OK limit=62.50"
  expect send(edit bench, "LIMIT 0") == "OK limit=0.00"
}

test "manual power isn't limited" {
  var bench = bench_after(["LIMIT 30", "POWER 80"])
  expect send(edit bench, "STEP 10")
    == "OK time=10 mode=manual target=20.00 reading=20.00 power=80.00 tuning=never_run fault=none"
}

test "a tuning run isn't limited, and the limit can't be set during one" {
  var bench = bench_after(["LIMIT 30", "TARGET 200"])
  expect send(edit bench, "TUNE").contains(" power=100.00 ")
  expect send(edit bench, "LIMIT 50") == "ERR tuning"
  expect send(edit bench, "LIMIT 101") == "ERR bad_argument"
  expect send(edit bench, "LIMIT") == "OK limit=30.00"
  expect send(edit bench, "STEP 320").contains(" tuning=settled ")
  expect send(edit bench, "PROPOSAL").starts_with("OK kp=2.4973 ki=0.0273 kd=16.4975 ")
}

test "the limit can be set during a fault, and a reset keeps it" {
  var bench = bench_after(["SENSOR open", "STEP 1"])
  expect send(edit bench, "LIMIT 40") == "OK limit=40.00"
  send_all(edit bench, ["SENSOR ok", "STEP 1", "RESET"])
  expect send(edit bench, "LIMIT") == "OK limit=40.00"
}

test "a limited warm-up reaches its target without overshoot" {
  var bench = bench_after(tune_at(200) + ["LIMIT 60", "AUTO"])
  expect send(edit bench, "STEP 60").contains(" reading=67.55 power=60.00 ")
  expect send(edit bench, "STEP 1740").contains(" reading=200.00 power=45.00 ")
  expect bench.recent_samples(1800).all(sample => sample.power <= 60)
  expect peak(bench, 1800) <= 201
}

test "too low a limit leaves the block short with no fault, and raising it doesn't overshoot" {
  var bench = tuned_and_holding(200)
  send_all(edit bench, ["LIMIT 30"])
  expect send(edit bench, "STATUS").contains(" power=45.00 ")
  expect send(edit bench, "STEP 1").contains(" power=30.00 ")
  expect send(edit bench, "STEP 3600")
    .ends_with(" reading=140.00 power=30.00 tuning=settled fault=none")
  send_all(edit bench, ["LIMIT 100"])
  expect send(edit bench, "STEP 3600").contains(" reading=200.00 power=45.00 ")
  expect peak(bench) <= 205
}

fn recent_powers(bench: Bench, seconds: TrendSize) -> List<Power> {
  bench.recent_samples(seconds).map(sample => sample.power)
}

test "a new limit takes effect in the next second, as far as the easing step allows" {
  (lines, lowest): (List<Text>, Power) = each(
    (["STEP 1"], 79.5),
    (["STEP 30"], 84.5),
    (["STEP 138"], 30.5),
    (["STEP 139"], 30),
    (["STEP 199"], 0),
    (["TUNE", "ABORT"], 79.5),
  )
  limit: Power = each(0, 30)
  var bench = bench_after(["GAINS 1 0 0", "TARGET 400", "POWER 80", "AUTO"] + lines)
  send_all(edit bench, ["LIMIT {limit}", "STEP 1"])
  expect bench.controller.power == max(limit, lowest)
}

test "a takeover from above the limit doesn't jump, and stops at the limit" {
  switch: Text = each("AUTO", "RUN")
  (manual, powers): (Power, List<Power>) = each(
    (80, [79.5, 78.5, 77]),
    (30.51, [30.01, 30, 30]),
    (30.5, [30, 30, 30]),
    (30.01, [30, 30, 30]),
  )
  var bench =
    bench_after(["GAINS 100 0.01 0", "TARGET 400", "PROGRAM 400 400/600/0", "POWER {manual}"])
  send_all(edit bench, each(["LIMIT 30", switch], [switch, "LIMIT 30"]))
  expect bench.controller.power == manual
  bench.run(3)
  expect recent_powers(bench, 3) == powers
}

test "a takeover from above the limit eases all the way down to it" {
  var bench = bench_after(tune_at(200) + ["PROGRAM 400 200/600/0", "LIMIT 30", "POWER 80"])
  expect send(edit bench, each("AUTO", "RUN")).contains(" power=80.00 ")
  bench.run(15)
  expect recent_powers(bench, 15)
    == [79.5, 78.5, 77, 75, 72.5, 69.5, 66, 62, 57.5, 52.5, 47, 41, 34.5, 30, 30]
}

test "a loop that's easing in eases down to a lowered limit, but one that has eased in is cut at once" {
  var bench = bench_after(tune_at(200) + ["POWER 80", "AUTO"])
  expect send(edit bench, "STEP 2").contains(" power=81.50 ")
  send_all(edit bench, ["LIMIT 30", "STEP 3"])
  expect recent_powers(bench, 3) == [80, 78, 75.5]
  send_all(edit bench, ["LIMIT 100", "STEP 3600", "LIMIT 0"])
  expect send(edit bench, "STEP 1").contains(" power=0.00 ")
}

// The loop has no second between LIMIT and TUNE, so it still has its 45% when the run begins.
test "a tuning run goes back to automatic within the limit, and to manual with all its power" {
  (mode, power): (Text, Power) = each(("AUTO", 30), ("MANUAL", 45))
  var bench = bench_after(["TARGET 200", "POWER 45", "STEP 3600", mode, "STEP 600", "LIMIT 30"])
  send_all(edit bench, ["TUNE", each("ABORT", "STEP 1")])
  finish_run(edit bench)
  expect bench.controller.power == power
}

test "with no ki, the loop gets its power back when the limit is raised" {
  var bench = bench_after(["GAINS 1 0 0", "TARGET 200", "POWER 45", "AUTO", "LIMIT 30"])
  expect send(edit bench, "STEP 3600").contains(" reading=140.00 power=30.00 ")
  send_all(edit bench, ["LIMIT 100", "STEP 3600"])
  expect (bench.sensor.last - 200).abs() <= 0.1
}

test "any tuned block settles where the limit lets it, and overshoots by at most 5 once it's lifted" (
  lag: Lag,
  delay: Delay,
  target: UsefulTarget,
  limit: Power,
) {
  var bench = tuned_and_holding(target, Block(lag, delay), tuned_at: target)
  send_all(edit bench, ["LIMIT {limit}", "STEP 3600"])
  expect (bench.sensor.last - min(target, Degrees.units(2000 + 4 * limit.units))).abs() <= 0.1
  send_all(edit bench, ["LIMIT 100", "STEP 3600"])
  expect (bench.sensor.last - target).abs() <= 0.1
  expect peak(bench) <= target + 5
}
