// Drives a bench as a caller would.
import ./bench { Bench, TrendSize }
import ./block { Block }
import ./commands
import ./controller { Controller }
import ./protocol { Command }
import ./units { Degrees, Target }

pub type Seconds = Int where 1 <= it <= 120

// Far enough above the room for any block to swing around it.
pub type UsefulTarget = Target where it >= 30

// Answers a line as talk.stet does.
pub fn send(edit bench: Bench, line: Str) -> Text {
  command = protocol.parse(line) catch e { return "ERR {e.name}" }
  commands.run(edit bench, command) catch e { "ERR {e.name}" }
}

pub fn send_all(edit bench: Bench, lines: [Str]) {
  for line in lines { expect send(edit bench, line).starts_with("OK") }
}

pub fn bench_after(lines: [Str], take block: Block = Block()) -> Bench {
  var bench = Bench(block)
  send_all(edit bench, lines)
  bench
}

// These lines tune a fresh block, and leave it in manual with the heater off.
pub fn tune_at(target: Target) -> List<Text> { ["TARGET {target}", "TUNE", "STEP 3600", "ACCEPT"] }

// A tuned block that has been at its target, in automatic, for most of an hour.
pub fn tuned_and_holding(
  target: Target,
  take block: Block = Block(),
  tuned_at: Target = 200,
) -> Bench {
  bench_after(tune_at(tuned_at) + ["TARGET {target}", "AUTO", "STEP 3600"], block)
}

// Steps to the second in which the tuning run ends.
pub fn finish_run(edit bench: Bench) {
  while bench.controller.outcome is :running { bench.run(1) }
}

// ## How hot the block got

fn temperatures(bench: Bench, seconds: TrendSize) -> List<Degrees> {
  bench.recent_samples(seconds).map(sample => sample.block)
}

// The hottest that the block has been in the last so many seconds.
pub fn peak(bench: Bench, seconds: TrendSize = 3600) -> Degrees {
  temperatures(bench, seconds).max() else panic("no time has passed")
}

// The coolest that the block has been in the last so many seconds.
pub fn trough(bench: Bench, seconds: TrendSize = 3600) -> Degrees {
  temperatures(bench, seconds).min() else panic("no time has passed")
}

// ## Scripts

// Commands seldom come one second apart, so each is followed by a pause.
pub type Script = List<(Command, Seconds)>

// What has just happened in a script. A STEP is a command, so only a pause has `second`s.
pub type Event = accepted(Command) | refused(Command) | second | pause_over

// Plays the script. `watch` is given each event, the controller before it and the bench after it.
pub fn play_watching(edit bench: Bench, script: Script, watch: fn(Event, Controller, Bench)) {
  for (command, pause) in script {
    var before = bench.controller, answer = Event.accepted(command)
    _ = commands.run(edit bench, command) catch _ { answer = :refused(command) }
    watch(answer, before, bench)
    for _ in 0..pause {
      before = bench.controller
      bench.run(1)
      watch(:second, before, bench)
    }

    watch(:pause_over, bench.controller, bench)
  }
}

pub fn play(edit bench: Bench, script: Script) {
  play_watching(edit bench, script, (_, _, _) => {})
}

// Leaves some commands out of a script, along with their pauses.
pub fn without(script: Script, is_left_out: fn(Command) -> Bool) -> Script {
  script.filter(((command, _)) => not is_left_out(command))
}
