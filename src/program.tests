// These tests drive programs as a caller would.
import ./bench { Bench }
import ./helpers { bench_after, send, send_all }

// ## Storing

const stored = "OK band=5.00 segments=120.00/20.00/300,200.00/10.50/0"

test "there's no program until one is stored" {
  var bench = Bench()
  expect send(edit bench, each("PROGRESS", "PROGRAM")) == "ERR no_program"
}

test "a stored program is ready, and replaces the one before" {
  var bench = bench_after(["PROGRAM 1 30/1/1 40/1/1 50/1/1"])
  expect send(edit bench, "PROGRAM 5 120/20/300 200/10.5/0") == stored
  expect send(edit bench, "PROGRAM") == stored
  expect send(edit bench, "PROGRESS") == "OK program=ready segment=1 soaked=0 waited=0"
}

test "a bad program is refused, and the stored one is kept" {
  var bench = bench_after(["PROGRAM 5 120/20/300 200/10.5/0"])
  arguments: Text = each(
    "5",
    "120/20/300",
    "0.49 120/20/300",
    "400.01 120/20/300",
    "5.001 120/20/300",
    "5 19/20/300",
    "5 19.99/20/300",
    "5 400.01/20/300",
    "5 120.001/20/300",
    "5 120/0/300",
    "5 120/600.01/300",
    "5 120/0.015/300",
    "5 120/20/-1",
    "5 120/20/86401",
    "5 120/20/1.5",
    "5 120/20",
    "5 120/20/",
    "5 120//300",
    "5 120/20/300/",
    "5 120/20/300,200/20/300",
    "5 120/20/300 200",
    "5{" 120/20/300".repeat(9)}",
  )
  expect send(edit bench, "PROGRAM {arguments}") == "ERR bad_argument"
  expect send(edit bench, "PROGRAM") == stored
}

test "the ends of each range are allowed" {
  var bench = Bench()
  expect send(edit bench, "program .5 20/.01/0") == "OK band=0.50 segments=20.00/0.01/0"
  expect send(edit bench, "PROGRAM 400{" 400/600/86400".repeat(8)}")
    == "OK band=400.00 segments={"400.00/600.00/86400,".repeat(7)}400.00/600.00/86400"
}

test "any program is stored as it was typed" (plan: Plan) {
  var bench = Bench()
  segments = plan.segments.map(part => "{part.temperature}/{part.rate}/{part.soak}")
  expect send(edit bench, "PROGRAM {plan.band} {segments.join(" ")}")
    == "OK band={plan.band} segments={segments.join(",")}"
}

test "a program can be stored during a fault or a tuning run, and doesn't disturb it" {
  var bench = bench_after(["TARGET 200", each("TUNE", "SENSOR open"), "STEP 1"])
  status = send(edit bench, "STATUS")
  expect send(edit bench, "PROGRESS") == "ERR no_program"
  send_all(edit bench, ["PROGRAM 5 120/20/300", "PROGRAM", "PROGRESS"])
  expect send(edit bench, "STATUS") == status
}
