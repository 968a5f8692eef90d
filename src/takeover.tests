// How far the block overshoots when the loop takes over from manual.
import ./block { Block, Delay, Lag }
import ./helpers { Seconds, UsefulTarget, bench_after, peak, send, send_all, trough, tune_at }
import ./units { Degrees, Power }

test "taking over from a warm-up by hand doesn't overshoot" {
  var bench = bench_after(tune_at(200) + ["POWER 100", "STEP 60"])
  expect send(edit bench, "AUTO").contains(" mode=auto target=200.00 reading=117.25 power=100.00 ")
  bench.run(900)
  expect (bench.sensor.last - 200).abs() <= 0.1
  expect peak(bench, 900) <= 205
}

test "a block that manual holds at its target stays there, and takes a small correction" {
  var bench = bench_after(tune_at(200) + ["POWER 45", "STEP 3600", "AUTO", "STEP 600"])
  expect trough(bench, 600) >= 199.9 and peak(bench, 600) <= 200.1

  send_all(edit bench, ["MANUAL", "TARGET 210", "AUTO", "STEP 300"])
  expect (bench.sensor.last - 210).abs() <= 1
}

// Four degrees of noise are worth one point of accumulated power, and kd answers them too.
test "a noisy reading at the takeover moves a held block by under a degree" (seconds: Seconds) {
  var bench = bench_after(tune_at(200) + ["POWER 45", "STEP 3600", "SENSOR noisy"])
  send_all(edit bench, ["STEP {seconds}", "AUTO", "SENSOR ok", "STEP 600"])
  expect trough(bench, 600) > 199 and peak(bench, 600) < 201
}

test "the factory gains don't overshoot after a takeover" {
  var bench =
    bench_after(["TARGET 200", "POWER 100", "STEP {each(1, 60, 80)}", "AUTO", "STEP 3600"])
  expect peak(bench) <= 205
  expect bench.sensor.last == 200
}

test "taking over above the target doesn't keep heating" {
  expect peak(bench_after(["POWER 100", "STEP 30", "TARGET 50", "AUTO", "STEP 3600"])) <= 104
}

test "with no ki, the loop keeps the manual power that would reach the target" {
  var bench = bench_after(["GAINS 1 0 0", "TARGET 200", "POWER 45", "AUTO", "STEP 3600"])
  expect (bench.sensor.last - 200).abs() <= 0.1
}

// README.md has this table.
test "how hot a tuned block gets after a takeover from full power" {
  (lag, delay, peaks): (Lag, Delay, List<Int>) = each(
    (60, 5, [200, 200, 211, 239]),
    (60, 20, [200, 227, 255, 277]),
    (180, 10, [200, 200, 201, 215]),
    (300, 20, [200, 200, 201, 212]),
  )
  readings: [Degrees] = [50, 100, 150, 190]
  for index, reading in readings {
    var bench = bench_after(tune_at(200) + ["POWER 100"], Block(lag, delay))
    while bench.sensor.last < reading { bench.run(1) }

    send_all(edit bench, ["AUTO", "STEP 3600"])
    expect (peak(bench) - Degrees(peaks[index])).abs() <= 0.5
  }
}

type EarlyReading = Degrees where 20 <= it <= 150

// A spell with no power given is one in automatic.
test "however the default block was warmed, taking over by 150 peaks at 205 or below" (
  spells: List<(Power?, Seconds)>,
  reading: EarlyReading,
) {
  var bench = bench_after(tune_at(200))
  for (power, seconds) in spells + [(100, 120)] {
    send_all(edit bench, if power is some(given) { ["MANUAL", "POWER {given}"] } else { ["AUTO"] })
    for _ in 0..seconds {
      var next = copy bench
      next.run(1)
      if next.sensor.last > reading {
        send_all(edit bench, ["MANUAL", "AUTO", "STEP 900"])
        expect peak(bench, 900) <= 205
        expect (bench.sensor.last - 200).abs() <= 0.1
        return
      }

      bench = next
    }
  }

  panic("full power gets past 150 in two minutes")
}

// It's in time if the manual power wouldn't reach the target within the delay, and the 20 seconds
// that easing in takes to cross the power's range.
test "on any block, a takeover that's in time goes at most 5 degrees past the target, either way" (
  lag: Lag,
  delay: Delay,
  target: UsefulTarget,
  start: Power,
  power: Power,
  seconds: Seconds,
) {
  var bench = bench_after(tune_at(target), Block(lag, delay))
  send_all(edit bench, ["POWER {start}", "STEP 3600"])
  direction = if bench.block.temperature() < target { 1 } else { -1 }
  send_all(edit bench, ["POWER {power}", "STEP {seconds}"])

  var left_alone = copy bench
  left_alone.run(delay + 20)
  if (left_alone.block.temperature() - target) * direction >= 0 { return }

  send_all(edit bench, ["AUTO", "STEP 1800"])
  furthest = if direction > 0 { peak(bench, 1800) } else { trough(bench, 1800) }
  expect (furthest - target) * direction <= 5
}
