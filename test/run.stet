// Checks the built server over real sockets, with the largest requests and the fastest clock.
// PROGRAM is its path, and PORT is a free port.
import exec
import net
import settings
import tasks
import unix

const client_count = 100
const few_files = 128

fn main() {
  with_server(speed: 0, port => check_largest_requests(port))
  with_server(speed: 0, port => check_longest_soaks(port))
  with_server(speed: 1000, port => check_tuning_in_real_time(port))
  if Process.system() is not :windows {
    launcher: List<Text> = ["sh", "-c", "ulimit -n {few_files} && exec \"$@\"", "sh"]
    with_server(speed: 0, launcher, port => check_full_server(port))
  }
}

fn with_server<E>(speed: Int, launcher: [Text] = [], check: fn(net.Port) fails E) {
  program = Env.get("PROGRAM") else panic("PROGRAM isn't set")
  port = settings.port("PORT") else panic("PORT isn't set")
  words = launcher + [copy Str(program), "--listen", "127.0.0.1:{port}", "--speed", "{speed}"]
  command = exec.any_program(words[0], words[1..])
  :started(server) = exec.start(command, exec.Start { output: :pipe, error: :inherit })
    else panic("the server didn't start")
  if Exec.stream(server, :output)?.next() is none { panic("the server didn't start") }

  check(port)

  // On Windows, :term is a kill.
  stopped = exec.stop(server, :term, 10s)
  if stopped is not :exited(0) and Process.system() is not :windows {
    panic("the server didn't stop cleanly")
  }
}

fn read_lines(client: net.Conn, count: Int) -> Text {
  var text = ""
  while text.count("\n") < count {
    text.add((client.next() else panic("the reply was cut short")).utf8_lossy())
  }

  text
}

fn ask(client: net.Conn, line: Str) -> Text {
  client.add("{line}\n".bytes)
  read_lines(client, 1)
}

fn check_largest_requests(port: net.Port) {
  var clients = List<net.Conn>(), times = List<Int>()
  for _ in 0..client_count { clients.push(net.connect("127.0.0.1", port)) }
  for client in clients { client.add("STEP 3600\n".bytes) }
  for client in clients {
    reply = read_lines(client, 1)
    time = reply.strip_prefix("OK time=") else panic("no status")
    times.push(time.cut(' ').0.to_int() else panic("no time"))
  }

  if times.sorted() != List.filled_by(client_count, i => (i + 1) * 3600) { panic("wrong times") }

  last_sample = "time={client_count * 3600} target=20.00 reading=20.00 power=0.00 block=20.00\n"
  for client in clients { client.add("TREND 3600\n".bytes) }
  for client in clients {
    trend = read_lines(client, 3601)
    if not trend.starts_with("OK 3600\n") or not trend.ends_with(last_sample) {
      panic("wrong trend")
    }
  }
}

// The longest line, and eight days of soaking.
fn check_longest_soaks(port: net.Port) {
  client = net.connect("127.0.0.1", port)
  for line in ["PROGRAM 400.00{" 400.00/600.00/86400".repeat(8)}", "RUN"] { _ = ask(client, line) }
  for _ in 0..8 * 24 { _ = ask(client, "STEP 3600") }

  // The first ramp took 38 seconds.
  if ask(client, "PROGRESS") != "OK program=running segment=8 soaked=86362 waited=0\n" {
    panic("wrong progress")
  }

  _ = ask(client, "STEP 38")
  if ask(client, "PROGRESS") != "OK program=done segment=8 soaked=86400 waited=0\n" {
    panic("the program didn't finish")
  }
}

fn check_tuning_in_real_time(port: net.Port) {
  client = net.connect("127.0.0.1", port)
  for line in ["TARGET 200", "TUNE"] { _ = ask(client, line) }

  wait_for_status(client, " tuning=settled ")
  for line in ["ACCEPT", "AUTO"] { _ = ask(client, line) }

  wait_for_status(client, " mode=auto target=200.00 reading=200.00 ")
  _ = ask(client, "SENSOR loose")
  wait_for_status(client, " power=0.00 tuning=settled fault=fast_fall")
}

fn check_full_server(port: net.Port) {
  var clients = List<net.Conn>()
  loop {
    client = net.connect("127.0.0.1", port)
    reply = ask(client, "STEP 1")
    if reply == "ERR full\n" {
      if client.next() is not none { panic("the connection stayed open") }
      break
    }

    clients.push(client)
    if clients.size == few_files { panic("the server never filled up") }
  }

  // Everyone who got in is still served, and the refused line wasn't run.
  if clients.is_empty() { panic("nobody got in") }
  for client in clients {
    if not ask(client, "STATUS").starts_with("OK time={clients.size} ") { panic("wrong time") }
  }
}

fn wait_for_status(client: net.Conn, wanted: Str) {
  for _ in 0..300 {
    if ask(client, "STATUS").contains(wanted) { return }
    _ = tasks.sleep(100ms)
  }

  panic("the status never came")
}
