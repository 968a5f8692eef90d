// These tests drive programs as a caller would.
import ./bench { Bench, Heater }
import ./block { Block, Delay, Lag }
import ./helpers { Seconds, bench_after, peak, send, send_all, tune_at, tuned_and_holding }
import ./sensor
import ./units { Power }

fn progress(edit bench: Bench) -> Text { send(edit bench, "PROGRESS") }

// A tuned block that has just begun to soak for ten minutes at 200.
fn soaking() -> Bench {
  bench_after(tune_at(200) + ["POWER 45", "STEP 3600", "PROGRAM 5 200/20/600", "RUN"])
}

// ## Storing

const stored = "OK band=5.00 segments=120.00/20.00/300,200.00/10.50/0"

test "there's no program until one is stored" {
  var bench = Bench()
  expect send(edit bench, each("RUN", "PROGRESS", "PROGRAM")) == "ERR no_program"
}

test "a stored program is ready, and replaces the one before" {
  var bench = bench_after(["PROGRAM 1 30/1/1 40/1/1 50/1/1"])
  expect send(edit bench, "PROGRAM 5 120/20/300 200/10.5/0") == stored
  expect send(edit bench, "PROGRAM") == stored
  expect send(edit bench, "PROGRESS") == "OK program=ready segment=1 soaked=0 waited=0"
}

test "a bad program is refused, and the stored one is kept" {
  var bench = bench_after(["PROGRAM 5 120/20/300 200/10.5/0"])
  arguments: Text = each(
    "5",
    "120/20/300",
    "0.49 120/20/300",
    "400.01 120/20/300",
    "5.001 120/20/300",
    "5 19/20/300",
    "5 19.99/20/300",
    "5 400.01/20/300",
    "5 120.001/20/300",
    "5 120/0/300",
    "5 120/600.01/300",
    "5 120/0.015/300",
    "5 120/20/-1",
    "5 120/20/86401",
    "5 120/20/1.5",
    "5 120/20",
    "5 120/20/",
    "5 120//300",
    "5 120/20/300/",
    "5 120/20/300,200/20/300",
    "5 120/20/300 200",
    "5{" 120/20/300".repeat(9)}",
  )
  expect send(edit bench, "PROGRAM {arguments}") == "ERR bad_argument"
  expect send(edit bench, "PROGRAM") == stored
}

test "the ends of each range are allowed" {
  var bench = Bench()
  expect send(edit bench, "program .5 20/.01/0") == "OK band=0.50 segments=20.00/0.01/0"
  expect send(edit bench, "PROGRAM 400{" 400/600/86400".repeat(8)}")
    == "OK band=400.00 segments={"400.00/600.00/86400,".repeat(7)}400.00/600.00/86400"
}

test "any program is stored as it was typed" (plan: Plan) {
  var bench = Bench()
  segments = plan.segments.map(part => "{part.temperature}/{part.rate}/{part.soak}")
  expect send(edit bench, line_for(plan)) == "OK band={plan.band} segments={segments.join(",")}"
}

test "a program can be stored during a fault or a tuning run, and doesn't disturb it" {
  var bench = bench_after(["TARGET 200", each("TUNE", "SENSOR open"), "STEP 1"])
  status = send(edit bench, "STATUS")
  expect send(edit bench, "PROGRESS") == "ERR no_program"
  send_all(edit bench, ["PROGRAM 5 120/20/300", "PROGRAM", "PROGRESS"])
  expect send(edit bench, "STATUS") == status
}

// ## Running

test "a tuned block follows a program up, up again and down" {
  var bench = bench_after(tune_at(200) + ["PROGRAM 5 120/20/300 200/10/600 50/15/0"])
  expect send(edit bench, "RUN").contains(" mode=auto target=20.00 reading=20.00 power=0.00 ")
  expect send(edit bench, "STEP 300").contains(" target=114.00 ")
  bench.run(300)
  expect progress(edit bench) == "OK program=running segment=1 soaked=282 waited=18"
  expect send(edit bench, "STEP 1698").contains(" target=50.25 ")
  bench.run(1)
  expect progress(edit bench) == "OK program=done segment=3 soaked=0 waited=19"
  expect send(edit bench, "STEP 1301").contains(" mode=auto target=50.00 reading=50.00 ")
  expect peak(bench) <= 203
}

test "each second goes to one ramp or one soak, and a done program runs again" {
  var bench = bench_after(["PROGRAM 400 21/1/2 20/600/0", "RUN"])
  expect send(edit bench, "STEP 1").contains(" target=20.01 ")
  expect send(edit bench, "STEP 2").contains(" target=20.05 ")
  expect bench.recent_samples(3).map(sample => sample.target) == [20.01, 20.03, 20.05]
  expect send(edit bench, "STEP 57").contains(" target=21.00 ")
  expect progress(edit bench) == "OK program=running segment=1 soaked=0 waited=0"
  expect send(edit bench, "STEP 2").contains(" target=21.00 ")
  expect progress(edit bench) == "OK program=running segment=2 soaked=0 waited=0"
  expect send(edit bench, "STEP 1").contains(" target=20.00 ")
  expect progress(edit bench) == "OK program=done segment=2 soaked=0 waited=0"
  send_all(edit bench, ["RUN"])
  expect progress(edit bench) == "OK program=running segment=1 soaked=0 waited=0"
}

test "the slowest ramp moves a hundredth each minute, either way, however often RUN is sent" {
  (goal, after) = each((400, "100.01"), (20, "99.99"))
  var bench = bench_after(["POWER 20", "STEP 3600", "PROGRAM 400 {goal}/0.01/0"])
  for _ in 0..59 { send_all(edit bench, ["RUN", "STEP 1"]) }

  expect send(edit bench, "RUN").contains(" target=100.00 ")
  expect send(edit bench, "STEP 1").contains(" target={after} ")
}

test "a segment with nothing to do takes one second" {
  var bench = bench_after(["PROGRAM 5 20/1/0 20/1/0", "RUN", "STEP 1"])
  expect progress(edit bench) == "OK program=running segment=2 soaked=0 waited=0"
}

test "a segment with no soak ends as its target arrives, however far off the reading is" {
  var bench = bench_after(["LIMIT 0", "PROGRAM 5 30/600/0", "RUN"])
  expect send(edit bench, "STEP 1").contains(" target=30.00 reading=20.00 ")
  expect progress(edit bench) == "OK program=done segment=1 soaked=0 waited=0"
}

test "RUN starts a ready or done program from the reading, whatever the band" {
  lines: List<Text> = each([], ["RUN", "STOP"], ["RUN", "STEP 1"])
  var bench =
    bench_after(["PROGRAM {each(5, 400)} 20/1/0"] + lines + ["TARGET {each(19, 21, 300)}"])
  expect send(edit bench, "RUN").contains(" target=20.00 ")
}

test "resuming keeps a target that's exactly the band from the reading, and no further" {
  (before, after) = each(("25", "25.00"), ("25.01", "20.00"), ("15", "15.00"), ("14.99", "20.00"))
  var bench = bench_after(["PROGRAM 5 100/1/0", "RUN", "PAUSE", "TARGET {before}"])
  expect send(edit bench, "RUN").contains(" target={after} ")
}

test "exactly the band away is within it, and a ramp waits only for a reading that trails" {
  (target, reading, waited): (Target, Reading, Int) = each(
    // on the way up
    (50, 45, 0),
    (50, 44.99, 1),
    (50, 90, 0),
    // on the way down
    (150, 155, 0),
    (150, 155.01, 1),
    (150, 110, 0),
    // soaking
    (100, 95, 0),
    (100, 94.99, 1),
    (100, 105, 0),
    (100, 105.01, 1),
  )
  var running =
    Program(Plan { band: 5, segments: [Segment { temperature: 100, rate: 60, soak: 9 }] })
  _ = running.start(target, target)
  moved = (running.advance(target, reading) - target).abs()
  expect running.waited == waited
  expect moved + Degrees(running.soaked + waited) == 1
}

test "from a reading over 400 a ramp begins at 400, and waits for the block to cool" {
  var bench = bench_after(["POWER 100", "STEP 3600", "PROGRAM 5 300/60/0"])
  expect send(edit bench, "RUN").contains(" target=400.00 reading=420.00 power=100.00 ")
  expect send(edit bench, "STEP 10").contains(" target=400.00 ")
  expect progress(edit bench) == "OK program=running segment=1 soaked=0 waited=10"
}

test "RUN takes over from a warm-up by hand without a jump or an overshoot" {
  var bench = bench_after(tune_at(200) + ["POWER 100", "STEP 60", "PROGRAM 5 150/20/60"])
  expect send(edit bench, "RUN").contains(" mode=auto target=117.25 reading=117.25 power=100.00 ")
  status = send(edit bench, "STEP 1")
  expect status.contains(" target=117.58 ") and status.contains(" power=99.50 ")
  bench.run(899)
  expect progress(edit bench).starts_with("OK program=done ")
  expect peak(bench, 900) <= 151
}

test "RUN doesn't keep the manual power if the block is already at or past the first segment" {
  var bench = bench_after(["POWER 100", "STEP 30", "PROGRAM 5 50/1/60"])
  expect send(edit bench, "RUN").contains(" reading=62.18 power=100.00 ")
  expect send(edit bench, "STEP 1").contains(" power=99.50 ")
  bench.run(3599)
  expect progress(edit bench).starts_with("OK program=done ")
  expect peak(bench) <= 104

  expect peak(bench_after(["POWER 100", "PROGRAM 5 20/1/0 50/1/60", "RUN", "STEP 3600"])) <= 51
}

// README.md has both figures.
test "a fast ramp overshoots by itself, and by no more after a lowered target" {
  var bench = Bench(Block(300, 10))
  (earlier, expected): (List<Text>, Degrees) =
    each(([], 128), (["AUTO", "STEP 3600", "TARGET 0", "STEP 3600"], 126))
  send_all(edit bench, tune_at(200) + earlier + ["PROGRAM 400 120/60/60", "RUN", "STEP 3600"])
  expect (peak(bench) - expected).abs() <= 0.5
}

// README.md has these figures.
test "sluggish gains make a program wait, and with no ki it may never finish" {
  (gains, expected): (List<Text>, Str) = each(
    (tune_at(200), "OK program=done segment=1 soaked=300 waited=18"),
    ([], "OK program=done segment=1 soaked=300 waited=1262"),
    (["GAINS 2 0 0"], "OK program=running segment=1 soaked=0 waited=3464"),
  )
  var bench = bench_after(gains + ["PROGRAM 5 120/20/300", "RUN", "STEP 3600"])
  expect progress(edit bench) == expected
}

test "a program waits for a limit that's too low, and finishes once it's raised" {
  var bench = bench_after(tune_at(200) + ["LIMIT 20", "PROGRAM 5 150/20/60", "RUN"])
  expect send(edit bench, "STEP 3600").contains(" target=105.33 reading=100.00 power=20.00 ")
  expect progress(edit bench).starts_with("OK program=running segment=1 soaked=0 ")
  send_all(edit bench, ["LIMIT 50"])
  expect send(edit bench, "STEP 3600").contains(" target=150.00 reading=150.00 power=32.50 ")
  expect progress(edit bench).starts_with("OK program=done ")
}

test "an old target doesn't make a program with a wide band overheat the block" {
  var bench = bench_after(tune_at(200) + ["TARGET 300", "PROGRAM 400 50/1/60"])
  expect send(edit bench, "RUN").contains(" target=20.00 ")
  expect send(edit bench, "STEP 600").contains(" target=30.00 ")
  send_all(edit bench, ["PAUSE", "TARGET 35"])
  expect send(edit bench, "RUN").contains(" target=35.00 reading=29.85 ")
  bench.run(3000)
  expect progress(edit bench).starts_with("OK program=done ")
  expect peak(bench) <= 51
}

test "the old reading of a sensor that was stuck doesn't make a program overheat the block" {
  var bench = tuned_and_holding(300)
  send_all(edit bench, ["SENSOR stuck", "TARGET 20"])
  expect send(edit bench, "STEP 3600").ends_with(" fault=no_fall")
  send_all(edit bench, ["SENSOR ok"])
  expect send(edit bench, "AUTO") == "ERR faulted"
  expect send(edit bench, "RESET").contains(" mode=manual target=20.00 reading=300.00 ")
  expect send(edit bench, "RUN") == "ERR no_program"
  send_all(edit bench, ["PROGRAM 5 50/1/60"])
  for line in ["RUN", "AUTO"] { expect send(edit bench, line) == "ERR stale_reading" }

  bench.run(1)
  expect send(edit bench, "RUN").contains(" mode=auto target=20.00 ")
  bench.run(3600)
  expect progress(edit bench).starts_with("OK program=done ")
  expect peak(bench) <= 51
}

test "resuming with a wide band keeps the target, however far that is from the program" {
  var bench = bench_after(["PROGRAM 400 50/1/60", "RUN", "PAUSE", "TARGET 300", "RUN"])
  expect send(edit bench, "STEP 900").contains(" target=285.00 reading=286.02 ")
}

test "a soak goes by the reading, even from a stuck sensor on a block that has gone cold" {
  var bench = soaking()
  send_all(edit bench, ["SENSOR stuck", "HEATER dead", "STEP 600"])
  expect progress(edit bench) == "OK program=done segment=1 soaked=600 waited=0"
  expect bench.block.temperature() < 30
}

// ## Interrupting

test "MANUAL pauses a soak, and RUN ramps back to it and keeps its count" {
  var bench = soaking()
  send_all(edit bench, ["STEP 100", "MANUAL", "POWER 0", "STEP 60"])
  expect progress(edit bench) == "OK program=paused segment=1 soaked=100 waited=0"
  expect send(edit bench, "RUN").contains(" mode=auto target=156.24 reading=156.24 power=0.00 ")
  status = send(edit bench, "STEP 1")
  expect status.contains(" target=156.57 ") and status.contains(" power=0.50 ")
  bench.run(3600)
  expect progress(edit bench) == "OK program=done segment=1 soaked=600 waited=177"
}

test "a fault pauses a soak, and neither RESET nor AUTO resumes it" {
  var bench = soaking()
  send_all(edit bench, ["STEP 100", "SENSOR open"])
  expect send(edit bench, "STEP 1").ends_with(" fault=sensor_open")
  expect send(edit bench, "RUN") == "ERR faulted"
  send_all(edit bench, ["SENSOR ok", "STEP 1", "RESET", "AUTO", "STEP 600"])
  expect progress(edit bench) == "OK program=paused segment=1 soaked=100 waited=0"
  expect send(edit bench, "RUN").contains(" target=200.00 reading=199.99 ")
  bench.run(1)
  expect progress(edit bench) == "OK program=running segment=1 soaked=101 waited=0"
}

test "a dead heater makes a soak wait, until its fault pauses it" {
  var bench = soaking()
  send_all(edit bench, ["HEATER dead"])
  expect send(edit bench, "STEP 40").contains(" reading=172.30 ")
  expect progress(edit bench) == "OK program=running segment=1 soaked=15 waited=25"
  expect send(edit bench, "STEP 600").ends_with(" fault=no_rise")
  expect progress(edit bench) == "OK program=paused segment=1 soaked=15 waited=54"
}

test "a fault or a tuning run refuses RUN, whether or not there's a program" {
  (cause, refusal) = each(("SENSOR open", "ERR faulted"), ("TUNE", "ERR tuning"))
  var bench = bench_after([each("STATUS", "PROGRAM 5 120/20/300"), cause, "STEP 1"])
  expect send(edit bench, "RUN") == refusal
}

test "a running program keeps the target to itself, and a paused one only keeps its place" {
  var bench = bench_after(["PROGRAM 5 200/60/120", "RUN"])
  expect send(edit bench, "STEP 10").contains(" target=26.00 reading=20.00 ")
  expect progress(edit bench) == "OK program=running segment=1 soaked=0 waited=4"
  for line in ["TARGET 50", "TUNE", "PROGRAM 5 30/1/1"] {
    expect send(edit bench, line) == "ERR running"
  }

  for line in ["TARGET 401", "TUNE now", "PROGRAM 5"] {
    expect send(edit bench, line) == "ERR bad_argument"
  }

  send_all(edit bench, ["PAUSE", "TARGET 50"])
  expect send(edit bench, "PROGRAM 5 30/1/1") == "ERR running"
  expect send(edit bench, "STOP").contains(" mode=auto target=50.00 ")
  expect progress(edit bench) == "OK program=ready segment=1 soaked=0 waited=0"
  expect send(edit bench, "STOP") == "ERR not_running"
}

test "PAUSE and STOP need a program that's running or paused" {
  lines: List<Str> = each([], ["PROGRAM 5 20/1/0"], ["PROGRAM 5 20/1/0", "RUN", "STEP 1"])
  var bench = bench_after(lines)
  expect send(edit bench, each("PAUSE", "STOP")) == "ERR not_running"
}

test "PAUSE and STOP leave the loop holding the target where the ramp was" {
  (line, expected) = each(
    ("PAUSE", "OK program=paused segment=1 soaked=0 waited=18"),
    ("STOP", "OK program=ready segment=1 soaked=0 waited=0"),
  )
  var bench = bench_after(tune_at(200) + ["PROGRAM 5 120/20/300", "RUN"])
  status = send(edit bench, "STEP 300")
  expect send(edit bench, line) == status
  expect send(edit bench, "STEP 3600").contains(" mode=auto target=114.00 reading=114.00 ")
  expect progress(edit bench) == expected
}

test "a paused program sits out a tuning run or a fault, and can be stopped during one" {
  var bench = soaking()
  send_all(edit bench, [
    "STEP 100",
    "PAUSE",
    each("TUNE", "SENSOR open"),
    each("STEP 1", "STEP 900"),
  ])
  status = send(edit bench, "STATUS")
  expect send(edit bench, "PAUSE") == status
  expect progress(edit bench) == "OK program=paused segment=1 soaked=100 waited=0"
  expect send(edit bench, "STOP") == status
  expect progress(edit bench) == "OK program=ready segment=1 soaked=0 waited=0"
}

test "resuming drops the part of a hundredth that the old ramp had built up" {
  var bench = bench_after(["PROGRAM 5 30/0.01/0", "RUN", "STEP 59", "PAUSE", "RUN"])
  expect send(edit bench, "STEP 59").contains(" target=20.00 ")
  expect send(edit bench, "STEP 1").contains(" target=20.01 ")
}

test "a RUN that's refused for a stale reading leaves a running program going" {
  var bench = bench_after(["PROGRAM 5 20/1/600", "RUN", "SENSOR stuck", "STEP 10", "SENSOR ok"])
  expect send(edit bench, "RUN") == "ERR stale_reading"
  send_all(edit bench, ["STEP 1"])
  expect progress(edit bench) == "OK program=running segment=1 soaked=11 waited=0"
}

test "other commands work as ever while a program runs" {
  var bench = soaking()
  expect send(edit bench, "POWER 5") == "ERR not_manual"
  send_all(edit bench, ["AUTO", "GAINS 1 0.01 2", "ACCEPT", "PROGRAM", "SENSOR noisy", "STEP 5"])
  expect progress(edit bench) == "OK program=running segment=1 soaked=5 waited=0"
}

// ## Against a plain model

// The rules as README.md words them, under "Programs". It's told the readings, which of them are
// stale, and the faults, and works out the rest.
type Model {
  plan: Plan,
  state: Str = "ready",
  segment: Int = 1,
  soaked: Int = 0,
  waited: Int = 0,
  target: Degrees = 20,
  ramp_start: Degrees = 20,
  moves: Int = 0,
}

fn Model.make_ready(edit self) { self = Model { plan: @plan, target: @target } }

fn Model.begin_ramp(edit self) {
  @ramp_start = @target
  @moves = 0
}

fn Model.run(edit self, reading: Reading) {
  if @state == "running" { return }
  if @state != "paused" { @make_ready() }
  if @state == "ready" or reading < @target - @plan.band or reading > @target + @plan.band {
    @target = min(reading, 400)
  }

  @begin_ramp()
  @state = "running"
}

fn Model.pass_second(edit self, reading: Reading) {
  Segment { temperature, rate, soak } = @plan.segments[@segment - 1]
  if @target != temperature {
    direction = if temperature > @ramp_start { 1 } else { -1 }
    if (@target - reading) * direction > @plan.band {
      @waited += 1
    } else {
      @moves += 1
      gone = min(Degrees.units(rate.units * @moves / 60), (temperature - @ramp_start).abs())
      @target = @ramp_start + gone * direction
    }
  } else if @soaked < soak {
    if temperature - @plan.band <= reading <= temperature + @plan.band {
      @soaked += 1
    } else {
      @waited += 1
    }
  }

  if @target != temperature or @soaked < soak { return }
  if @segment == @plan.segments.size {
    @state = "done"
  } else {
    @segment += 1
    @soaked = 0
    @begin_ramp()
  }
}

// Few segments and short soaks, so that a script gets through its segments.
type ShortSoak = Int where 0 <= it <= 40
type Leg = (Temperature, Rate, ShortSoak)
type Legs = List<Leg> where 1 <= it.size <= 4
type NarrowBand = Band where it <= 30

type Action =
  | run
  | pause
  | stop
  | store(NarrowBand, Legs)
  | manual(Power)
  | auto
  | target(Target)
  | tune
  | sensor(sensor.Condition)
  | heater(Heater)
  | recover

fn plan_of(band: Band, legs: Legs) -> Plan {
  Plan {
    band,
    segments: legs.map(((temperature, rate, soak)) => Segment { temperature, rate, soak }),
  }
}

fn line_for(plan: Plan) -> Text {
  segments = plan.segments.map(part => "{part.temperature}/{part.rate}/{part.soak}")
  "PROGRAM {plan.band} {segments.join(" ")}"
}

// Sends the line, and returns whether it was accepted, which it must be unless there's a refusal.
fn expect_answer(edit bench: Bench, line: Str, refusal: Str?) -> Bool {
  reply = send(edit bench, line)
  if refusal is some(reason) {
    expect reply == "ERR {reason}"
  } else {
    expect reply.starts_with("OK")
  }

  refusal is none
}

fn act(edit bench: Bench, edit model: Model, action: Action) {
  tuning: Str? = if bench.controller.mode is :tuning(_, _) { "tuning" } else { none }
  busy: Str? = if bench.controller.mode is :faulted(_) { "faulted" } else { tuning }
  stale: Str? = if bench.sensor.is_stale() { "stale_reading" } else { none }
  running: Str? = if model.state == "running" { "running" } else { none }
  is_under_way = model.state == "running" or model.state == "paused"
  idle: Str? = if is_under_way { none } else { "not_running" }
  match action {
    :run => if expect_answer(edit bench, "RUN", busy else stale) { model.run(bench.sensor.last) }
    :pause => if expect_answer(edit bench, "PAUSE", idle) { model.state = "paused" }
    :stop => if expect_answer(edit bench, "STOP", idle) { model.make_ready() }
    :store(band, legs) => {
      plan = plan_of(band, legs)
      if expect_answer(edit bench, line_for(plan), if is_under_way { "running" } else { none }) {
        model = Model { plan, target: model.target }
      }
    }
    :manual(power) => if expect_answer(edit bench, "MANUAL", busy) {
      send_all(edit bench, ["POWER {power}"])
      if model.state == "running" { model.state = "paused" }
    }
    :auto => _ = expect_answer(edit bench, "AUTO", busy else stale)
    :target(target) => if expect_answer(edit bench, "TARGET {target}", tuning else running) {
      model.target = target
    }
    :tune => _ = expect_answer(edit bench, "TUNE", busy else running)
    :sensor(condition) => send_all(edit bench, ["SENSOR {condition.name}"])
    :heater(condition) => send_all(edit bench, ["HEATER {condition.name}"])
    :recover => for line in ["SENSOR ok", "HEATER ok", "RESET", "ABORT"] {
      _ = send(edit bench, line)
    }
  }
}

fn expect_agreement(edit bench: Bench, model: Model) {
  expect bench.controller.target == model.target
  expect progress(edit bench)
    == "OK program={model.state} segment={model.segment} soaked={model.soaked} waited={model.waited}"
  if model.state == "running" { expect bench.controller.mode is :automatic(_) }
}

// The Bool says whether RUN follows the action, since most actions would otherwise leave it idle.
test "programs agree with a plain model, whatever is sent and whatever breaks" (
  lag: Lag,
  delay: Delay,
  band: NarrowBand,
  legs: Legs,
  script: List<(Seconds, Action, Bool)>,
) {
  var bench = Bench(Block(lag, delay)), model = Model { plan: plan_of(band, legs) }
  send_all(edit bench, ["GAINS 2 0.02 10", line_for(model.plan)])
  act(edit bench, edit model, :run)
  for (seconds, action, is_run_again) in script + [(120, :recover, true), (120, :run, false)] {
    for _ in 0..seconds {
      bench.run(1)
      if model.state == "running" {
        if bench.controller.mode is :faulted(_) {
          model.state = "paused"
        } else {
          model.pass_second(bench.sensor.last)
        }
      }

      expect_agreement(edit bench, model)
    }

    act(edit bench, edit model, action)
    if is_run_again { act(edit bench, edit model, :run) }
    expect_agreement(edit bench, model)
  }
}
