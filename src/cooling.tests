// Cooling to a lowered target, and warming up again afterward.
import ./bench { Bench }
import ./block { Block, Delay, Lag }
import ./helpers { Seconds, bench_after, peak, send, send_all, trough, tune_at, tuned_and_holding }
import ./units { Degrees, Target }

test "a warm-up after the heat was turned off doesn't overshoot" {
  var bench = tuned_and_holding(200)
  send_all(edit bench, ["TARGET 0"])
  expect send(edit bench, "STEP 3600").contains(" reading=20.00 power=0.00 ")
  lines: List<Text> =
    each(["TARGET 50"], ["PROGRAM 5 50/20/60", "RUN"], ["PROGRAM 400 50/600/0", "RUN"])
  send_all(edit bench, lines)
  expect send(edit bench, "STEP 3600").contains(" reading=50.00 ")
  expect peak(bench) <= 55
}

test "a warm-up that begins partway through cooling doesn't overshoot" {
  var bench = tuned_and_holding(380, Block(60, 20))
  send_all(edit bench, ["TARGET 0", "STEP 100", "TARGET 150"])
  expect send(edit bench, "STEP 3600").contains(" reading=150.00 ")
  expect peak(bench) <= 155
}

test "a warm-up that follows a takeover above the target doesn't overshoot" {
  var bench = bench_after(tune_at(200) + ["POWER 45", "STEP 3600", "TARGET 0", "AUTO", "STEP 3600"])
  send_all(edit bench, ["TARGET 50", "STEP 3600"])
  expect peak(bench) <= 55
}

test "a warm-up after a program has lowered the target doesn't overshoot" {
  var bench = tuned_and_holding(200, Block(60, 20))
  send_all(edit bench, ["PROGRAM 400 20/600/100", "RUN"])
  expect send(edit bench, "STEP 118").contains(" target=20.00 reading=57.75 power=0.00 ")
  expect send(edit bench, "PROGRESS").starts_with("OK program=done ")
  send_all(edit bench, ["TARGET 150"])
  expect send(edit bench, "STEP 3600").contains(" reading=150.00 ")
  expect peak(bench) <= 150
}

// Raises the target to this far above the reading, or above the target if that's higher.
fn expect_gentle_raise(take bench: Bench, margin: Degrees) {
  raised = min(max(bench.sensor.last, bench.controller.target) + margin, 400)
  send_all(edit bench, ["TARGET {raised}", "STEP 900"])
  expect peak(bench, 900) <= raised + 5
}

type Margin = Degrees where 0 <= it <= 100

// The target is raised after each pause, each time on a copy, while the original goes on cooling.
test "any tuned block keeps within 5 degrees of a lowered target, and of one that's raised later" (
  lag: Lag,
  delay: Delay,
  first: Target,
  second: Target,
  pause: Seconds,
  margin: Margin,
) {
  var bench = tuned_and_holding(max(first, second), Block(lag, delay))
  lowered = min(first, second)
  send_all(edit bench, ["TARGET {lowered}"])
  for seconds in [pause, 3 * pause, 1800] {
    bench.run(seconds)
    expect trough(bench, seconds) >= lowered - 5
    expect_gentle_raise(bench, margin)
  }

  expect (bench.block.temperature() - max(lowered, 20)).abs() <= 1
}

// The block goes on falling for its whole delay after the raise, and the loop then has to catch it.
test "a fast block keeps within 5 degrees of a target that's raised to the reading as it falls" {
  var bench = tuned_and_holding(400, Block(60, each(5, 20)))
  send_all(edit bench, ["TARGET {each(0, 200, 300)}"])
  for _ in 0..20 {
    bench.run(4)
    expect_gentle_raise(bench, 0)
  }
}
