// Checks the built server over real sockets. PROGRAM is its path, and PORT is a free port.
import exec
import net
import settings
import unix

fn main() {
  program = Env.get("PROGRAM") else panic("PROGRAM isn't set")
  port = settings.port("PORT") else panic("PORT isn't set")
  command = exec.any_program(program, ["--listen", "127.0.0.1:{port}", "--speed", "0"])
  :started(server) = exec.start(command, exec.Start { output: :pipe, error: :inherit })
    else panic("the server didn't start")
  if Exec.stream(server, :output)?.next() is none { panic("the server didn't start") }

  var clients = List<net.Conn>(), times = List<Int>()
  for _ in 0..100 { clients.push(net.connect("127.0.0.1", port)) }
  for client in clients { client.add("STEP 3600\n".bytes) }
  for client in clients {
    reply = (client.next() else []).utf8_lossy()
    time = reply.strip_prefix("OK time=") else panic("no status")
    times.push(time.cut(' ').0.to_int() else panic("no time"))
  }

  if times.sorted() != List.filled_by(100, i => (i + 1) * 3600) { panic("wrong times") }

  // On Windows, :term is a kill.
  stopped = exec.stop(server, :term, 10s)
  if stopped is not :exited(0) and Process.system() is not :windows {
    panic("the server didn't stop cleanly")
  }
}
