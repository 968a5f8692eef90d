// Answers a line as talk.stet does.
fn send(edit bench: Bench, line: Str) -> Text {
  command = protocol.parse(line) catch e { return "ERR {e.name}" }
  run(edit bench, command)
}

test "manual power heats the block" {
  var bench = Bench()
  expect send(edit bench, "POWER 25") == "OK time=0 reading=20.00 power=25.00"
  expect send(edit bench, "STEP 10") == "OK time=10 reading=20.00 power=25.00"
  expect send(edit bench, " step  3600 ") == "OK time=3610 reading=120.00 power=25.00"
}

test "a line that isn't a command is unknown" {
  var bench = Bench()
  expect send(edit bench, each("", " ", "NOPE", "POWER5", "GET / HTTP/1.1")) == "ERR unknown"
}

test "a bad argument is refused" {
  var bench = Bench()
  line = each(
    "STATUS now",
    "POWER",
    "POWER 1 2",
    "POWER -0.01",
    "POWER 100.01",
    "POWER 1.005",
    "POWER nan",
    "POWER 1e999",
    "STEP 0",
    "STEP 3601",
    "STEP 1.5",
    "STEP 99999999999999999999",
  )
  expect send(edit bench, line) == "ERR bad_argument"
}
