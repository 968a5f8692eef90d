// Carries out a command on the bench, and words the reply.
import ./bench { Bench }
import ./protocol { Command }

pub fn run(edit bench: Bench, command: Command) -> Text {
  match command {
    :status => {}
    :set_power(power) => bench.controller.set_power(power)
    :step(seconds) => bench.run(seconds)
  }

  "OK {status(bench)}"
}

fn status(bench: Bench) -> Text {
  "time={bench.time} reading={bench.controller.reading} power={bench.controller.power}"
}
