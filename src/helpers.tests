// Drives a bench as a caller would.
import ./bench { Bench }
import ./commands
import ./protocol { Command }
import ./units { Degrees }

pub type Seconds = Int where 1 <= it <= 120

// Commands seldom come one second apart, so each is followed by a pause.
pub type Script = List<(Command, Seconds)>

// This leaves the block cold and in manual.
pub const tune_at_200: List<Text> = ["TARGET 200", "TUNE", "STEP 3600", "ACCEPT"]

// Answers a line as talk.stet does.
pub fn send(edit bench: Bench, line: Str) -> Text {
  command = protocol.parse(line) catch e { return "ERR {e.name}" }
  commands.run(edit bench, command) catch e { "ERR {e.name}" }
}

pub fn send_all(edit bench: Bench, lines: [Str]) {
  for line in lines { expect send(edit bench, line).starts_with("OK") }
}

pub fn bench_after(lines: [Str]) -> Bench {
  var bench = Bench()
  send_all(edit bench, lines)
  bench
}

// The hottest that the block has been in the last hour.
pub fn peak(bench: Bench) -> Degrees {
  bench.recent_samples(3600).map(sample => sample.block).max() else panic("no time has passed")
}
