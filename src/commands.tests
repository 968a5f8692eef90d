import ./block { Block, Delay, Lag }
import ./units { Power, Target }

// Answers a line as talk.stet does.
fn send(edit bench: Bench, line: Str) -> Text {
  command = protocol.parse(line) catch e { return "ERR {e.name}" }
  run(edit bench, command) catch e { "ERR {e.name}" }
}

fn send_all(edit bench: Bench, lines: [Str]) {
  for line in lines { expect send(edit bench, line).starts_with("OK") }
}

fn bench_after(lines: [Str]) -> Bench {
  var bench = Bench()
  send_all(edit bench, lines)
  bench
}

test "manual power heats the block" {
  var bench = Bench()
  expect send(edit bench, "POWER 25")
    == "OK time=0 mode=manual target=20.00 reading=20.00 power=25.00 fault=none"
  expect send(edit bench, "STEP 10")
    == "OK time=10 mode=manual target=20.00 reading=20.00 power=25.00 fault=none"
  expect send(edit bench, " step  3600 ")
    == "OK time=3610 mode=manual target=20.00 reading=120.00 power=25.00 fault=none"
}

test "a line that isn't a command is unknown" {
  var bench = Bench()
  expect send(edit bench, each("", " ", "NOPE", "POWER5", "GET / HTTP/1.1")) == "ERR unknown"
}

test "a bad argument is refused" {
  var bench = Bench()
  line = each(
    "STATUS now",
    "POWER",
    "POWER 1 2",
    "POWER -0.01",
    "POWER 100.01",
    "POWER 1.005",
    "POWER nan",
    "POWER 1e999",
    "TARGET -1",
    "TARGET 400.01",
    "GAINS 1 2",
    "GAINS 1 -2 3",
    "GAINS 1 2 100001",
    "SENSOR melted",
    "STEP 0",
    "STEP 3601",
    "STEP 1.5",
    "STEP 99999999999999999999",
  )
  expect send(edit bench, line) == "ERR bad_argument"
}

// ## Manual and automatic

test "gains are read back as they were set" {
  var bench = Bench()
  expect send(edit bench, "GAINS") == "OK kp=0.5000 ki=0.0030 kd=0.0000"
  expect send(edit bench, "GAINS 2 .05 12.5") == "OK kp=2.0000 ki=0.0500 kd=12.5000"
  expect send(edit bench, "GAINS") == "OK kp=2.0000 ki=0.0500 kd=12.5000"
}

test "the factory gains bring any block to any target above ambient" (
  lag: Lag,
  delay: Delay,
  target: Target,
) {
  var bench = Bench(Block(lag, delay))
  send_all(edit bench, ["TARGET {target}", "AUTO", "STEP 3600"])
  expect (bench.block.temperature() - max(target, 20)).abs() <= 0.1
}

test "power can't be set in automatic, and manual holds the loop's last power" {
  var bench = bench_after(["TARGET 200", "AUTO", "STEP 100"])
  power = bench.controller.power
  expect send(edit bench, "POWER 10") == "ERR not_manual"
  send_all(edit bench, ["MANUAL", "STEP 100"])
  expect bench.controller.power == power
}

test "at the target, automatic carries on with the manual power" {
  var bench = bench_after(["GAINS 3 0.03 20", "POWER 45", "STEP 3600", "TARGET 200", "AUTO"])
  for _ in 0..600 {
    bench.run(1)
    expect bench.controller.power == 45
  }
}

test "far from the target, automatic eases in" {
  var bench = bench_after(["GAINS 3 0.03 20", "POWER 10", "TARGET 300", "AUTO"])
  expected: [Power] = [10.5, 11.5, 13, 15, 17.5]
  for power in expected {
    send_all(edit bench, ["AUTO", "STEP 1"])  // Repeating AUTO doesn't restart the loop.
    expect bench.controller.power == power
  }
}

// ## Faults

test "a broken wire turns the heater off until it's mended and the fault is reset" {
  var bench = bench_after(["TARGET 200", "POWER 45", "STEP 3600", each("MANUAL", "AUTO")])
  expect send(edit bench, "RESET") == "ERR no_fault"
  send_all(edit bench, ["SENSOR open"])
  expect send(edit bench, "STEP 1")
    == "OK time=3601 mode=fault target=200.00 reading=none power=0.00 fault=sensor_open"
  expect send(edit bench, "RESET") == "ERR sensor_open"

  send_all(edit bench, ["SENSOR ok", "STEP 3600"])
  for line in ["AUTO", "MANUAL", "POWER 5"] { expect send(edit bench, line) == "ERR faulted" }

  expect send(edit bench, "STATUS")
    == "OK time=7201 mode=fault target=200.00 reading=20.00 power=0.00 fault=sensor_open"
  expect send(edit bench, "RESET")
    == "OK time=7201 mode=manual target=200.00 reading=20.00 power=0.00 fault=none"

  send_all(edit bench, ["AUTO", "STEP 3600"])
  expect (bench.block.temperature() - 200).abs() <= 0.1
}
