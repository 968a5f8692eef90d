// Handles one connection: it reads each line, runs it as one change to the bench, and replies.
import net
import shared_state
import server/listener
import ./bench { Shared }
import ./commands
import ./controller { Refusal }
import ./protocol { ParseError }

const max_line_size = 256

pub const options: listener.Options = listener.Options {
  idle_timeout: 1h,  // A person may wait out a whole tuning run between two commands.
  request_read_timeout: 30s,
  shutdown_timeout: 4s,
  files_per_connection: 0,
  memory_per_connection: 512 << 10,  // The longest trend is about 250 KB, and may go unread.
}

pub fn handle_connection(edit connection: listener.Connection) {
  // Only what the caller has just sent is run.
  claim before respond(given) { last listener.Connection.read_line returned given }

  loop {
    connection.mark_idle()  // A shutdown doesn't wait for a connection that is between requests.
    line = connection.read_line(max_line_size)
    reply = respond(line) catch e {
      match e {
        // The client may be speaking another protocol, so its later lines mustn't run as commands.
        ParseError(:unknown) => return connection.send("ERR unknown\n")
        ParseError(reason) => "ERR {reason.name}"
        Refusal(reason) => "ERR {reason.name}"
      }
    }

    connection.send("{reply}\n")
  }
}

fn respond(line: [u8]) -> Text {
  // **Only the command.** There's at most one change, and this line's command is all that happens
  // in it.
  claim before commands.run(_, given) { last protocol.parse(line) returned given }
  claim before shared_state.change(_, _) { protocol.parse(line) returned _ }
  claim shared_state.change.calls.size <= 1

  // **Refusals.** A line that's refused, for any reason, commits nothing.
  claim if fails { shared_state.change never returned _ }

  command = protocol.parse(line)
  shared_state.change(Shared, (state, _) => {
    claim commands.run.calls.size == 1
    claim if succeeds { commands.run returned _ }
    claim before commands.run(given, _) { identical(given, old state) }
    claim every commands.run(left, _) returned _ { identical(left, state) }

    commands.run(edit state, command)
  })
}

pub fn send_goodbye(socket: net.Conn, reason: listener.EndReason) {
  match reason {
    :full => _ = Net.write(socket, "ERR full\n")
    :too_long => _ = Net.write(socket, "ERR too_long\n")
    :draining | :idle | :stopped(_) | :closed | :aborted => {}
  }
}
