import ./bench { Bench }
import ./helpers { send }

test "a line that isn't a command is unknown" {
  var bench = Bench()
  expect send(edit bench, each("", " ", "NOPE", "POWER5", "GET / HTTP/1.1")) == "ERR unknown"
}

test "a bad argument is refused" {
  var bench = Bench()
  line = each(
    "STATUS now",
    "POWER",
    "POWER 1 2",
    "POWER -0.01",
    "POWER 100.01",
    "POWER 1.005",
    "POWER nan",
    "POWER 1e999",
    "TARGET -1",
    "TARGET 400.01",
    "GAINS 1 2",
    "GAINS 1 -2 3",
    "GAINS 1 2 100001",
    "SENSOR melted",
    "HEATER",
    "TREND 0",
    "TREND 3601",
    "STEP 0",
    "STEP 3601",
    "STEP 1.5",
    "STEP 99999999999999999999",
  )
  expect send(edit bench, line) == "ERR bad_argument"
}

test "a command that takes no argument refuses one" {
  var bench = Bench()
  verb = each(
    "STATUS",
    "AUTO",
    "MANUAL",
    "TUNE",
    "ABORT",
    "PROPOSAL",
    "ACCEPT",
    "RESET",
    "PROGRESS",
    "RUN",
    "PAUSE",
    "STOP",
  )
  expect send(edit bench, "{verb} off") == "ERR bad_argument"
}

test "bytes that aren't text are unknown" { expect parse(concat(["AUTO ", [0xff]])) fails :unknown }
