// These tests run the real main on a simulated network and clock.
import tasks
import server/scenarios { checkpoint, close, move_clock, send_sigterm, wait, write_bytes }
import ./helpers

fn with_server(flags: List<Text>, scenario: fn()) {
  scenarios.run(main, settings: flags + ["--listen", "127.0.0.1:8090"], scenario)
}

// Sends text on the named connection, which stays open, and returns what arrives within a second.
fn send(connection: Str, text: Str) -> Text {
  write_bytes(connection, text, 1s).bytes().utf8_lossy()
}

fn time_in(reply: Str) -> Int {
  rest = reply.strip_prefix("OK time=") else panic("that isn't a status")
  rest.cut(' ').0.to_int() else panic("that isn't a time")
}

test "clients share one block, which the flags describe" with scenarios {
  with_server(["--speed", "0", "--lag", "100", "--delay", "5"], () => {
    expect send("a", "POWER 50\r\n").starts_with("OK")
    expect send("b", "STEP 6\n").contains(" reading=22.00 ")
  })
}

test "a bad argument keeps the connection, and an unknown or long line closes it" with scenarios {
  with_server([], () => {
    refused = write_bytes("a", "POWER 101\n", 1s)
    expect refused.bytes() == "ERR bad_argument\n"
    expect not refused.is_closed()

    unknown = write_bytes("a", "HEAT\nPOWER 100\n", 1s)
    expect unknown.bytes() == "ERR unknown\n"
    expect unknown.is_closed()

    long = write_bytes("b", "POWER 100{" ".repeat(300)}\n", 1s)
    expect long.bytes() == "ERR too_long\n"
    expect long.is_closed()

    expect send("c", "STATUS\n").contains(" power=0.00")
  })
}

test "a line may have 256 bytes, and a refusal keeps the connection" with scenarios {
  with_server([], () => {
    refused = write_bytes("a", "{"ABORT".pad_end(256)}\n", 1s)
    expect refused.bytes() == "ERR not_tuning\n"
    expect not refused.is_closed()
    expect send("a", "{"STATUS".pad_end(257)}\n") == "ERR too_long\n"
  })
}

test "a connection is closed after an hour of silence, and not before" with scenarios {
  with_server(["--speed", "0"], () => {
    expect send("a", "STATUS\n").starts_with("OK")
    wait(59m)
    expect not write_bytes("a", "", 1s).is_closed()
    wait(2m)
    expect write_bytes("a", "", 1s).is_closed()
  })
}

test "a line that's unfinished after 30 seconds closes its connection, and isn't run"
    with scenarios {
  with_server(["--speed", "0"], () => {
    early = write_bytes("a", "POWER 100", 29s)
    expect early.bytes().is_empty() and not early.is_closed()
    late = write_bytes("a", "", 2s)
    expect late.bytes().is_empty() and late.is_closed()
    expect send("b", "STATUS\n").contains(" power=0.00 ")
  })
}

test "a flag that's out of range or missing is named, and the exit code is 2" with scenarios {
  (arguments, flag) = each(
    ("--listen 127.0.0.1:8090 --lag 59", "--lag"),
    ("--listen 127.0.0.1:8090 --lag 301", "--lag"),
    ("--listen 127.0.0.1:8090 --delay 4", "--delay"),
    ("--listen 127.0.0.1:8090 --delay 21", "--delay"),
    ("--listen 127.0.0.1:8090 --speed 1001", "--speed"),
    ("--speed 0", "--listen"),
  )
  scenarios.run(main, autostart: false, () => {
    ended = scenarios.run_command(arguments)
    expect ended.exit_code == 2
    expect ended.stderr.contains(flag)
  })
}

test "with no flags, it's the README's block and it runs in real time" with scenarios {
  with_server([], () => {
    before = time_in(send("a", "TARGET 200\nTUNE\n"))
    wait(399.9s)
    expect (time_in(send("a", "STATUS\n")) - before - 400).abs() <= 1
    expect send("a", "PROPOSAL\n")
      == "OK kp=2.4973 ki=0.0273 kd=16.4975 periods=42,42,42,42 heights=23.18,23.18,23.17,23.17\n"
  })
}

const readme: [u8] = embed "../README.md"

// The session is the indented lines under "Try it", from the first that begins with `>`.
test "README.md's session runs as it's shown" with scenarios {
  var typed = "", shown = ""
  for line in readme.utf8_lossy().lines() {
    if line == "## What's proved" { break }
    if line.strip_prefix("    > ") is some(command) {
      typed.add("{command}\n")
    } else if not typed.is_empty() and line.strip_prefix("    ") is some(reply) {
      shown.add("{reply}\n")
    }
  }

  expect typed.contains("TUNE\n") and typed.contains("SENSOR loose\n")
  with_server(["--speed", "0"], () => { expect send("a", typed) == shown })
}

test "clients that drive a dead heater at once don't put off its fault" with scenarios {
  with_server(["--speed", "0"], () => {
    _ = send("a", "HEATER dead\nTARGET 300\nPOWER 100\nSTEP 1\n")
    lines = ["TARGET 300", "MANUAL", "AUTO"]
    _ = simulate(only: [], () => tasks.map(lines, line => send(line, "STEP 5\n{line}\nSTEP 5\n")))
    expect send("a", "STATUS\n").ends_with(" power=100.00 tuning=never_run fault=none\n")
    expect send("a", "STEP 1\n")
      == "OK time=32 mode=fault target=300.00 reading=20.00 power=0.00 tuning=never_run fault=no_rise\n"
  })
}

test "clients that step at once each get their own stretch of time" with scenarios {
  with_server(["--speed", "0"], () => {
    replies = simulate(only: [], () => tasks.map_index(3, i => send("client-{i}", "STEP 10\n")))
    expect replies.map(reply => time_in(reply)).sorted() == [10, 20, 30]
  })
}

test "of clients that start a tuning run at once, only one does" with scenarios {
  with_server([], () => {
    replies = simulate(only: [], () => tasks.map_index(3, i => send("client-{i}", "TUNE\n")))
    expect replies.count(reply => reply.contains(" tuning=running ")) == 1
    expect replies.count(reply => reply == "ERR tuning\n") == 2
  })
}

test "a fault outlasts its caller and the clock, and only one of several resets clears it"
    with scenarios {
  with_server(["--speed", "100"], () => {
    expect send("a", "HEATER dead\nPOWER 100\n").contains(" power=100.00 ")
    wait(1s)
    expect send("a", "HEATER ok\n").ends_with(" fault=no_rise\n")
    close("a")
    wait(10s)
    expect send("b", "RESET now\n") == "ERR bad_argument\n"
    expect send("b", "STATUS\n").ends_with(" power=0.00 tuning=never_run fault=no_rise\n")

    replies = simulate(only: [], () => tasks.map_index(3, i => send("client-{i}", "RESET\n")))
    expect replies.count(reply => reply.ends_with(" power=0.00 tuning=never_run fault=none\n")) == 1
    expect replies.count(reply => reply == "ERR no_fault\n") == 2
  })
}

test "a tuning run goes on after its caller has left" with scenarios {
  with_server(["--speed", "100"], () => {
    expect send("a", "TARGET 200\nTUNE\n").contains(" tuning=running ")
    close("a")
    wait(6s)
    expect send("b", "STATUS\n").contains(" tuning=settled ")
  })
}

test "the clock runs a program to its end after its caller has left" with scenarios {
  with_server(["--speed", "100"], () => {
    expect send("a", "PROGRAM 400 80/60/100\nRUN\n").contains(" mode=auto ")
    close("a")
    wait(2s)
    expect send("b", "PROGRESS\n") == "OK program=done segment=1 soaked=100 waited=0\n"
  })
}

test "clients that run a program at once start it once, and only one of them stops it"
    with scenarios {
  with_server(["--speed", "0"], () => {
    _ = send("a", "PROGRAM 5 20/1/600\n")
    _ = simulate(only: [], () => tasks.map_index(3, i => send("client-{i}", "RUN\nSTEP 10\n")))
    expect send("a", "PROGRESS\n") == "OK program=running segment=1 soaked=30 waited=0\n"

    replies = tasks.map_index(3, i => send("client-{i}", "STOP\n"))
    expect replies.count(reply => reply.starts_with("OK time=30 mode=auto ")) == 1
    expect replies.count(reply => reply == "ERR not_running\n") == 2
  })
}

test "a program that's stored as another client sends RUN is either run or refused" with scenarios {
  with_server(["--speed", "0"], () => {
    _ = send("a", "PROGRAM 400 30/600/9\n")
    lines: List<Str> = ["RUN", "PROGRAM 400 40/600/9"]
    replies = simulate(only: [], () => tasks.map_index(2, i => send("client-{i}", "{lines[i]}\n")))
    target = if replies[1] == "ERR running\n" { 30 } else { 40 }
    expect send("a", "STEP 5\n").contains(" mode=auto target={target}.00 ")
  })
}

test "of limits that are set at once, one stays, and the clock keeps to it" with scenarios {
  with_server(["--speed", "100"], () => {
    _ = send("a", "TARGET 400\nAUTO\nSTEP 60\n")
    replies = simulate(only: [], () => tasks.map_index(3, i => send("client-{i}", "LIMIT 3{i}\n")))
    expect replies == ["OK limit=30.00\n", "OK limit=31.00\n", "OK limit=32.00\n"]

    kept = send("a", "LIMIT\n")
    expect replies.has(kept)
    wait(1s)
    expect send("a", "STATUS\n").contains(" power={kept.trim_prefix("OK limit=").trim()} ")
  })
}

test "neither the clock nor a refused line accepts a proposal" with scenarios {
  with_server(["--speed", "100"], () => {
    factory = "OK kp=0.5000 ki=0.0030 kd=0.0000\n"
    _ = send("a", "TARGET 200\nTUNE\n")
    wait(6s)
    expect send("a", "STATUS\n").contains(" tuning=settled ")
    expect send("a", "GAINS\n") == factory
    expect send("a", "POWER 101\n") == "ERR bad_argument\n"
    expect send("a", "GAINS\n") == factory
    expect send("a", "HEAT\n") == "ERR unknown\n"
    expect send("b", "GAINS\n") == factory
  })
}

test "the clock doesn't mend a loose sensor" with scenarios {
  with_server(["--speed", "100"], () => {
    _ = send("a", "SENSOR loose\n")
    wait(1s)
    _ = send("a", "POWER 100\n")
    wait(1s)
    expect send("a", "STATUS\n")
      .ends_with(" reading=20.00 power=0.00 tuning=never_run fault=no_rise\n")
  })
}

// Commands that change each part of the bench, and lines that are refused in each way.
const sample_lines: List<Text> = [
  "TARGET 120", "POWER 60", "AUTO", "MANUAL", "GAINS 1 0.01 2", "TUNE", "ABORT", "ACCEPT", "RESET",
  "SENSOR ok", "SENSOR noisy", "SENSOR open", "SENSOR stuck", "SENSOR loose", "HEATER ok",
  "HEATER dead", "STEP 7", "POWER 101", "ACCEPT now", "HEAT", "PROGRAM 5 30/60/5", "RUN", "PAUSE",
  "STOP", "LIMIT 10",
]

// Sends a line between others that show the bench, and compares the replies with a bench that has
// had only the same lines and the same seconds.
fn expect_same_reply(edit alone: Bench, line: Str) {
  lines: List<Str> = ["STATUS", "GAINS", "PROPOSAL", "PROGRESS", "LIMIT", "TREND 1", line]
  replies = send("a", "{lines.join("\n")}\n")
  close("a")
  while alone.time < time_in(replies) { alone.run(1) }

  var expected = ""
  for each_line in lines { expected.add("{helpers.send(edit alone, each_line)}\n") }

  expect replies == expected
}

test "the clock and the connections do nothing to the bench but pass time and run lines"
    with scenarios {
  start: List<Text> = ["TARGET 200", "TUNE", "STEP 400", "POWER 45", "PROGRAM 5 190/60/5"]
  lines = start + [each(sample_lines), each(sample_lines), "STATUS"]
  with_server(["--speed", "100"], () => {
    var alone = Bench()
    for line in lines { expect_same_reply(edit alone, line) }
  })
}

test "time passes at the chosen speed, whatever the date does" with scenarios {
  speed = each(0, 1, 60, 1000)
  with_server(["--speed", "{speed}"], () => {
    before = time_in(send("a", "STATUS\n"))
    move_clock(-1h)
    wait(9.9s)  // A send takes the other tenth of a second.
    passed = time_in(send("a", "STATUS\n")) - before

    // The bench may be up to one check of the clock behind.
    expect (passed - 10 * speed).abs() <= speed.ceil_div(20)
  })
}

test "a shutdown doesn't wait for an idle client" with scenarios {
  with_server([], () => {
    expect send("a", "STATUS\n").starts_with("OK")
    since = checkpoint()
    send_sigterm()
    expect since.exit_codes() == [0]
    elapsed_ms = checkpoint().at - since.at
    expect elapsed_ms < 1000
  })
}
