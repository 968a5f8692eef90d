// Switching between manual and automatic, and how the loop eases in.
import ./bench { Bench }
import ./block { Block, Delay, Lag }
import ./helpers { bench_after, send, send_all }
import ./units { Percent, Power, Target }

test "gains are read back as they were set" {
  var bench = Bench()
  expect send(edit bench, "GAINS") == "OK kp=0.5000 ki=0.0030 kd=0.0000"
  expect send(edit bench, "GAINS 2 .05 12.5") == "OK kp=2.0000 ki=0.0500 kd=12.5000"
  expect send(edit bench, "GAINS") == "OK kp=2.0000 ki=0.0500 kd=12.5000"
}

test "the factory gains bring any block to any target above ambient" (
  lag: Lag,
  delay: Delay,
  target: Target,
) {
  var bench = Bench(Block(lag, delay))
  send_all(edit bench, ["TARGET {target}", "AUTO", "STEP 3600"])
  expect (bench.block.temperature() - max(target, 20)).abs() <= 0.1
}

test "power can't be set in automatic, and manual holds the loop's last power" {
  var bench = bench_after(["TARGET 200", "AUTO", "STEP 100"])
  power = bench.controller.power
  expect send(edit bench, "POWER 10") == "ERR not_manual"
  send_all(edit bench, ["MANUAL", "STEP 100"])
  expect bench.controller.power == power
}

test "at the target, automatic carries on with the manual power" {
  var bench = bench_after(["GAINS 3 0.03 20", "POWER 45", "STEP 3600", "TARGET 200", "AUTO"])
  for _ in 0..600 {
    bench.run(1)
    expect bench.controller.power == 45
  }
}

test "once the reading has stopped changing, kd doesn't move the power" {
  (before, after) = each((0, 45), (90, 45))
  var bench = bench_after(["GAINS 0 0 0", "POWER {before}", "STEP 3600", "POWER {after}", "AUTO"])
  send_all(edit bench, ["STEP 3600", "GAINS 0 0 10000"])
  expect send(edit bench, "STEP 5").contains(" reading=200.00 power=45.00 ")
}

test "far from the target, automatic eases in" {
  var bench = bench_after(["GAINS 3 0.03 20", "POWER 10", "TARGET 300", "AUTO"])
  expected: [Power] = [10.5, 11.5, 13, 15, 17.5]
  for power in expected {
    send_all(edit bench, ["AUTO", "STEP 1"])  // Repeating AUTO doesn't restart the loop.
    expect bench.controller.power == power
  }
}

test "the easing lasts until the power has crossed its whole range, either way" {
  is_rising = each(true, false)
  var bench =
    bench_after(if is_rising { ["TARGET 400"] } else { ["POWER 100", "STEP 600", "TARGET 0"] })
  send_all(edit bench, ["GAINS 100 0 0", "AUTO"])
  for second in 1..=25 {
    bench.run(1)
    moved = min(Percent.units(25 * second * (second + 1)), 100)
    expect bench.controller.power == if is_rising { moved } else { 100 - moved }
  }
}

test "a new target moves the power at once only when the loop has eased in" {
  (seconds, power): (Int, Power) = each((5, 3), (60, 30.5), (198, 99.5), (199, 100))
  var bench = bench_after(["GAINS 100 0 0", "AUTO", "STEP {seconds}", "TARGET 400", "STEP 1"])
  expect bench.controller.power == power
}
