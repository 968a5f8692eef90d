// Drives a bench as a caller would.
import ./bench { Bench, TrendSize }
import ./block { Block }
import ./commands
import ./protocol { Command }
import ./units { Degrees, Target }

pub type Seconds = Int where 1 <= it <= 120

// Commands seldom come one second apart, so each is followed by a pause.
pub type Script = List<(Command, Seconds)>

// Far enough above the room for any block to swing around it.
pub type UsefulTarget = Target where it >= 30

// Answers a line as talk.stet does.
pub fn send(edit bench: Bench, line: Str) -> Text {
  command = protocol.parse(line) catch e { return "ERR {e.name}" }
  commands.run(edit bench, command) catch e { "ERR {e.name}" }
}

pub fn send_all(edit bench: Bench, lines: [Str]) {
  for line in lines { expect send(edit bench, line).starts_with("OK") }
}

pub fn bench_after(lines: [Str], take block: Block = Block()) -> Bench {
  var bench = Bench(block)
  send_all(edit bench, lines)
  bench
}

// These lines tune a fresh block, and leave it in manual with the heater off.
pub fn tune_at(target: Target) -> List<Text> { ["TARGET {target}", "TUNE", "STEP 3600", "ACCEPT"] }

// A tuned block that has been at its target, in automatic, for most of an hour.
pub fn tuned_and_holding(
  target: Target,
  take block: Block = Block(),
  tuned_at: Target = 200,
) -> Bench {
  bench_after(tune_at(tuned_at) + ["TARGET {target}", "AUTO", "STEP 3600"], block)
}

fn temperatures(bench: Bench, seconds: TrendSize) -> List<Degrees> {
  bench.recent_samples(seconds).map(sample => sample.block)
}

// The hottest that the block has been in the last so many seconds.
pub fn peak(bench: Bench, seconds: TrendSize = 3600) -> Degrees {
  temperatures(bench, seconds).max() else panic("no time has passed")
}

// The coolest that the block has been in the last so many seconds.
pub fn trough(bench: Bench, seconds: TrendSize = 3600) -> Degrees {
  temperatures(bench, seconds).min() else panic("no time has passed")
}
