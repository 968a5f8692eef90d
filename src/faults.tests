// Breaking and mending parts, and the faults that follow.
import ./bench { Bench }
import ./block { Block, Delay, Lag }
import ./helpers { Seconds, bench_after, peak, send, send_all, tuned_and_holding }
import ./units { Degrees, Power }

test "a broken wire turns the heater off until it's mended and the fault is reset" {
  var bench = bench_after(["TARGET 200", "POWER 45", "STEP 3600", each("MANUAL", "AUTO")])
  expect send(edit bench, "RESET") == "ERR no_fault"
  send_all(edit bench, ["SENSOR open"])
  expect send(edit bench, "STEP 1")
    == "OK time=3601 mode=fault target=200.00 reading=none power=0.00 tuning=never_run fault=sensor_open"
  expect send(edit bench, "RESET") == "ERR sensor_open"

  send_all(edit bench, ["SENSOR ok", "STEP 3600"])
  for line in ["AUTO", "MANUAL", "POWER 5"] { expect send(edit bench, line) == "ERR faulted" }

  expect send(edit bench, "STATUS")
    == "OK time=7201 mode=fault target=200.00 reading=20.00 power=0.00 tuning=never_run fault=sensor_open"
  expect send(edit bench, "RESET")
    == "OK time=7201 mode=manual target=200.00 reading=20.00 power=0.00 tuning=never_run fault=none"

  send_all(edit bench, ["AUTO", "STEP 3600"])
  expect (bench.block.temperature() - 200).abs() <= 0.1
}

test "an open sensor that sticks gives its last reading again, and RESET waits for that" {
  var bench = bench_after(["POWER 45", "STEP 3600", "SENSOR open", "STEP 60", "SENSOR stuck"])
  expect send(edit bench, "RESET") == "ERR sensor_open"
  send_all(edit bench, ["STEP 1"])
  expect send(edit bench, "TREND 1").ends_with(" reading=200.00 power=0.00 block=156.24")
  expect send(edit bench, "RESET").contains(" mode=manual ")
}

// Every command but RESET.
const other_commands: List<Text> = [
  "STATUS",
  "TARGET 300",
  "MANUAL",
  "POWER 100",
  "AUTO",
  "LIMIT",
  "LIMIT 40",
  "GAINS",
  "GAINS 1 1 1",
  "TUNE",
  "ABORT",
  "PROPOSAL",
  "ACCEPT",
  "SENSOR ok",
  "SENSOR noisy",
  "SENSOR open",
  "SENSOR stuck",
  "SENSOR loose",
  "HEATER ok",
  "HEATER dead",
  "STEP 1",
  "TREND 1",
  "PROGRAM 5 120/20/300",
  "PROGRAM",
  "PROGRESS",
  "RUN",
  "PAUSE",
  "STOP",
]

test "only RESET ends a fault, even once its cause is mended" {
  (cause, fault): (List<Str>, Str) = each(
    (["SENSOR open"], "sensor_open"),
    (["POWER 45", "STEP 600", "SENSOR loose"], "fast_fall"),
    (["HEATER dead", "POWER 100"], "no_rise"),
    (["POWER 45", "STEP 600", "SENSOR stuck", "POWER 0"], "no_fall"),
  )
  var bench = bench_after(["TARGET 200", "TUNE", "STEP 600"] + cause + ["STEP 120"])
  for line in ["SENSOR ok", "HEATER ok"] + other_commands + ["SENSOR ok"] {
    _ = send(edit bench, line)
    expect send(edit bench, "STEP 1").ends_with(" power=0.00 tuning=settled fault={fault}")
  }

  expect send(edit bench, "RESET").ends_with(" power=0.00 tuning=settled fault=none")
}

test "the target and the gains can be changed during a fault, and a reset keeps them" {
  var bench = bench_after(["TARGET 200", "TUNE", "STEP 600", "SENSOR open", "STEP 1", "TARGET 150"])
  gains = send(edit bench, each("ACCEPT", "GAINS 1 2 3"))
  expect gains.starts_with("OK kp=")
  send_all(edit bench, ["SENSOR ok", "STEP 1"])
  expect send(edit bench, "RESET").contains(" mode=manual target=150.00 ")
  expect send(edit bench, "GAINS") == gains
}

test "heating that produces no rise latches a fault before the block runs away" {
  var bench = bench_after(["GAINS 3 0.03 20", "TARGET 200", "AUTO", "STEP 3600"])
  (cause, fault) =
    each(("SENSOR stuck", "no_rise"), ("SENSOR loose", "fast_fall"), ("HEATER dead", "no_rise"))
  send_all(edit bench, [cause, "TARGET 220", "STEP 90"])
  expect peak(bench, 90) < 270
  expect send(edit bench, "STATUS").ends_with(" power=0.00 tuning=never_run fault={fault}")

  // The first reason is kept.
  send_all(edit bench, ["SENSOR open"])
  expect send(edit bench, "STEP 3600").ends_with(" power=0.00 tuning=never_run fault={fault}")
  expect bench.block.temperature() == 20
}

test "a sensor that comes loose on the fastest block turns the heater off within seconds" {
  var bench = tuned_and_holding(200, Block(60, 5))
  send_all(edit bench, ["SENSOR loose"])
  for line in ["STEP 5", "STEP 300"] {
    status = send(edit bench, line)
    expect status.ends_with(" power=0.00 tuning=settled fault=fast_fall")
    expect status.contains(" mode=fault ")
  }

  expect peak(bench, 305) <= 215
}

test "the fastest block can cool from its hottest through noise" {
  var bench = Bench(Block(60, 5))
  send_all(edit bench, ["POWER 100", "STEP 3600", "SENSOR noisy", "POWER 0"])
  status = send(edit bench, "STEP 3600")
  expect status.contains(" mode=manual ") and status.ends_with(" fault=none")
}

test "a stuck sensor that's mended gets fast_fall if it drops too far" {
  var bench = bench_after(["POWER 45", "STEP 3600", "SENSOR stuck", "POWER 0"])
  expect send(edit bench, "STEP 40")
    .ends_with(" reading=200.00 power=0.00 tuning=never_run fault=none")
  send_all(edit bench, ["SENSOR ok"])
  expect send(edit bench, "STEP 1")
    .ends_with(" reading=171.45 power=0.00 tuning=never_run fault=fast_fall")
}

test "a reading from before a reset isn't one to fall from" {
  var bench = bench_after(["POWER 45", "STEP 3600", "SENSOR stuck", "POWER 0"])
  expect send(edit bench, "STEP 600")
    .ends_with(" reading=200.00 power=0.00 tuning=never_run fault=no_fall")
  send_all(edit bench, ["SENSOR ok", "RESET"])
  expect send(edit bench, "STEP 5")
    .ends_with(" mode=manual target=20.00 reading=26.54 power=0.00 tuning=never_run fault=none")
}

test "AUTO and RUN wait for a new reading once a stuck or loose sensor is mended, in either mode" {
  var bench = bench_after(["PROGRAM 5 50/1/60", each("MANUAL", "AUTO", "RUN")])
  send_all(edit bench, ["SENSOR {each("stuck", "loose")}", "STEP 1"])
  send_all(edit bench, [each("STATUS", "SENSOR open"), "SENSOR {each("ok", "noisy")}"])
  line: Text = each("AUTO", "RUN")
  expect send(edit bench, line) == "ERR stale_reading"
  send_all(edit bench, ["STEP 1", line])
}

test "AUTO and RUN go by the reading of a sensor that's still broken, or gave none while it was" {
  broken: Text = each("SENSOR stuck", "SENSOR loose")
  lines: List<Text> = each(
    [broken, "STEP 1"],
    [broken, "STEP 1", "SENSOR ok", broken],
    ["STEP 1", broken, "SENSOR ok"],
  )
  var bench = bench_after(["PROGRAM 5 50/1/60"] + lines)
  expect send(edit bench, each("AUTO", "RUN")).contains(" mode=auto ")
}

test "a stale reading doesn't stop a tuning run, whose refusal comes first" {
  var bench = bench_after(["PROGRAM 5 50/1/60", "SENSOR stuck", "STEP 1", "SENSOR ok", "TUNE"])
  expect send(edit bench, each("AUTO", "RUN")) == "ERR tuning"
}

test "a sensor that sticks above the target is noticed, and again after a reset" {
  var bench = bench_after(["TARGET 200", "AUTO", "STEP 3600", "SENSOR stuck", "TARGET 100"])
  expect send(edit bench, "STEP 120")
    .ends_with(" reading=200.00 power=0.00 tuning=never_run fault=no_fall")
  expect send(edit bench, "RESET").ends_with(" fault=none")
  expect send(edit bench, "STEP 120").ends_with(" fault=no_fall")

  // The reading leaps down when the sensor is mended, and that mustn't count against it.
  send_all(edit bench, ["SENSOR ok", "RESET", "STEP 1", "AUTO"])
  expect send(edit bench, "STEP 3600").ends_with(" fault=none")
}

test "a sensor that sticks at full power's temperature isn't noticed until the power is lowered" {
  var bench = bench_after(["POWER 100", "STEP 3600", "SENSOR stuck"])
  expect send(edit bench, "STEP 3600")
    .ends_with(" reading=420.00 power=100.00 tuning=never_run fault=none")
  send_all(edit bench, ["POWER 0"])
  expect send(edit bench, "STEP 31").ends_with(" fault=none")
  expect send(edit bench, "STEP 1").ends_with(" fault=no_fall")
}

test "a heater that's mended in time gets no fault while the block climbs back" {
  var bench = tuned_and_holding(200, Block(60, 5))
  send_all(edit bench, ["HEATER dead", "STEP 40", "HEATER ok"])
  expect send(edit bench, "STEP 3600")
    .ends_with(" mode=auto target=200.00 reading=200.00 power=45.00 tuning=settled fault=none")
}

test "a mended sensor doesn't have to get back to where it was stuck, but mustn't drop far" {
  (wrong_way, right_way, fault) =
    each(("POWER 0", "POWER 100", "fast_fall"), ("POWER 90", "POWER 0", "none"))
  var bench = bench_after(["POWER 45", "STEP 3600", "SENSOR stuck", wrong_way, "STEP 70"])
  send_all(edit bench, [right_way, "STEP 1", "SENSOR ok"])
  expect send(edit bench, "STEP 3600").ends_with(" fault={fault}")
}

// A machine's own program sends the same lines over and over. Each of these keeps full power on.
test "repeating a command doesn't put off no_rise" {
  var bench = bench_after(["TARGET 300", "GAINS 9 0 0", "SENSOR stuck", "POWER 100"])
  lines: List<Str> = each(
    ["TARGET 300"],
    ["TARGET 299", "TARGET 300"],
    ["MANUAL"],
    ["AUTO"],
    ["AUTO", "MANUAL"],
    ["POWER 0", "POWER 100"],
    ["GAINS 8 0 0", "GAINS 9 0 0"],
    ["TUNE"],
    ["TUNE", "ABORT", "POWER 100"],
    ["PROGRAM 400 400/600/0", "RUN", "PAUSE", "STOP"],
    ["SENSOR ok", "SENSOR stuck", "HEATER dead", "HEATER ok"],
    ["STATUS", "TREND 1", "PROPOSAL", "ACCEPT", "RESET"],
  )
  for second in 1..=32 {
    for line in lines { _ = send(edit bench, line) }

    expect send(edit bench, "STEP 1").ends_with(" fault=no_rise") == (second == 32)
  }
}

test "a sensor that comes loose on a low, noisy reading doesn't pass for a rise" {
  var bench = Bench(Block(60, 20))
  send_all(edit bench, ["SENSOR noisy"])
  expect send(edit bench, "STEP 7").contains(" reading=16.56 ")
  send_all(edit bench, ["SENSOR loose", "POWER 100"])
  expect send(edit bench, "STEP 32").ends_with(" fault=no_rise")
}

test "noise doesn't hide a dead heater" (lag: Lag, delay: Delay) {
  var bench = Bench(Block(lag, delay))
  send_all(edit bench, ["SENSOR noisy", "HEATER dead", "POWER 100"])
  expect send(edit bench, "STEP 120").ends_with(" fault=no_rise")
}

test "noise doesn't put off a dead heater's fault while a hot block cools" (
  lag: Lag,
  delay: Delay,
) {
  var quiet = Bench(Block(lag, delay))
  power = each(20, 50, 90)
  send_all(edit quiet, ["POWER {power}", "STEP 3600", "HEATER dead", "STEP {delay + lag / 4}"])
  var noisy = copy quiet
  send_all(edit noisy, ["SENSOR noisy"])
  while quiet.controller.mode is :manual {
    quiet.run(1)
    noisy.run(1)
  }

  expect send(edit noisy, "STEP 10").ends_with(" fault=no_rise")
}

// Heat that the watchdog lets through is at most 3,100 percent-seconds, at four degrees each over
// the lag, on top of the 20 degrees that its allowance holds.
test "no pattern of power takes the block far past a stuck reading" (
  lag: Lag,
  delay: Delay,
  start: Power,
  pattern: List<(Power, Seconds)>,
) {
  var bench = Bench(Block(lag, delay))
  send_all(edit bench, ["POWER {start}", "STEP 3600", "SENSOR stuck"])
  limit = bench.block.temperature() + 20 + Degrees(4 * 3100 / lag + 1)
  for (power, seconds) in pattern + [(100, 120)] {
    _ = send(edit bench, "POWER {power}")
    bench.run(seconds)
    expect peak(bench, seconds) <= limit
  }
}
