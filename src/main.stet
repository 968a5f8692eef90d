// A temperature controller and the heater block that it regulates, served over TCP. README.md lists
// the commands.
must only panic explicitly

import cli
import net
import shared_state
import tasks
import server/listener
import ./bench { Bench, Shared }
import ./block { Block, Delay, Lag }
import ./clock
import ./talk
import ./controller
import ./commands

// **The latch.** A fault is only ever reset by a command, and a command only comes from a caller.
claim never uses controller.Controller.reset except [commands.run]
claim never uses commands.run except [talk.respond]

// **A full soak.** A program is only advanced by a simulated second.
claim never uses controller.Controller.sample except [Bench.tick]

// **No other way in.** The rules are proved of `commands.run` and `Bench.run`. These two functions
// each claim to hand the bench to one of those and do no more, and nothing else can reach it.
claim never uses Shared except [talk.respond, clock.advance]
claim never uses shared_state.change_with except [shared_state.change]
claim never uses talk.respond except [talk.handle_connection]
claim never uses clock.advance except [clock.keep_time]

data Options is cli.Cli {
  listen: net.Address,  // where clients connect
  speed: clock.Speed = 1,  // simulated seconds for each real one, or 0 to move only by STEP
  lag: Lag = block.default_lag,  // the block's time constant, in seconds
  delay: Delay = block.default_delay,  // how many seconds power takes to reach the block
}

// The exit code is 2 for a bad option, and 1 for any other failure.
fn main() {
  Options { listen: address, speed, lag, delay } = cli.read<Options>("controller")
  with Shared = bench.share(Bench(Block(lag, delay))) {
    has_listened = listener.serve(
      address.host,
      address.port,
      talk.options,
      port => Console.line("listening on {address.line_with_port(port)}"),
      connection => talk.handle_connection(edit connection),
      talk.send_goodbye,
      background: () => clock.keep_time(speed),
    )
    if not has_listened { tasks.quit(1) }
  }
}
