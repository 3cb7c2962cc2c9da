// These tests run the real main on a simulated network and clock.
import net
import tasks
import server/scenarios { checkpoint, send_sigterm, wait, write_bytes }

fn with_server(scenario: fn()) {
  scenarios.run(main, settings: ["--listen", "127.0.0.1:8090"], scenario)
}

// Sends text on the named connection, which stays open, and returns what arrives within a second.
fn send(connection: Str, text: Str) -> Text {
  write_bytes(connection, text, 1s).bytes().utf8_lossy()
}

// Sends text on a new connection and closes its sending side. Returns all that arrives until the
// server closes its own.
fn send_last(text: Str) -> Text {
  socket = net.connect("127.0.0.1", 8090)
  expect Net.write(socket, text) is :sent
  Net.shutdown(socket)
  var replies = List<u8>()
  while Net.read(socket, edit replies, 4096) is :ok(_) {}
  replies.utf8_lossy()
}

test "a console lists the boards that it needs, and quits" with scenarios {
  with_server(() => {
    expect send("a", "ORDER 2 5 20 3\r\n\norders\n")
      == "OK order=1\nORDER 1 size=5x20x3 filled=0/2\nOK\n"

    reply = write_bytes("a", "QUIT\nORDERS\n", 1s)
    expect reply.bytes() == "OK\n" and reply.is_closed()
  })
}

const readme: [u8] = embed "../README.md"

test "README.md's example runs as shown" with scenarios {
  text = readme.utf8_lossy()
  shown = text.lines().filter_map(line => line.strip_prefix("    "))
  first = shown.find_where(line => line.starts_with("> ")) else panic("there's no example")
  with_server(() => {
    var transcript = ""
    for command in shown.filter_map(line => line.strip_prefix("> ")) {
      transcript.add("> {command}\n{send("a", "{command}\n")}")
    }

    expect transcript.lines() == shown[first..]
  })
}

test "a stranger is shut out, but a typing mistake or a break loses nothing" with scenarios {
  with_server(() => {
    reply = write_bytes("stranger", "EHLO mill\nORDERS\n", 1s)
    expect reply.bytes() == "ERR unknown there is no such command\n" and reply.is_closed()

    expect send("a", "ORDER 1 5 20 3\nODRERS\n")
      == "OK order=1\nERR unknown there is no such command\n"
    wait(1h)
    expect send("a", "CANCEL 1\n") == "OK\n"
  })
}

test "a line that's too long ends only a connection that begins with it" with scenarios {
  with_server(() => {
    line = "DRAW {"#".repeat(40_000)}\n"
    expect send("a", "ORDER 1 5 20 3\n{line}CANCEL 1\n")
      == "OK order=1\nERR too_long the line is too long\nOK\n"

    reply = write_bytes("stranger", line, 1s)
    expect reply.bytes() == "ERR too_long the line is too long\n" and reply.is_closed()
  })
}

test "a line may be 32 KiB and no more" with scenarios {
  with_server(() => {
    line = "ORDERS".pad_end(32 * 1024)
    expect send("a", "{line}\n{line} \n") == "OK\nERR too_long the line is too long\n"
  })
}

test "a last line with no ending is answered once the console closes its sending side"
    with scenarios {
  status = "OK height=0 width=0 turned=0 clamp=open blade=180\n"
  tally = "OK log=0 boards=0 sawdust=0 offcuts=0 remaining=0\n"
  with_server(() => {
    expect send_last("STATUS\nTALLY") == status + tally
    expect send_last("STATUS\nBLADE").starts_with("{status}ERR arguments ")
    expect send_last("STATUS\n  ") == status
    expect send_last("STATUS") == status
    expect send("a", "TAL") == ""
    wait(1m)
    expect send("a", "LY\n") == tally
  })
}

test "whatever the last line is, closing the sending side is as good as ending it" with scenarios {
  before = each("", "ORDER 1 5 20 3\r\n", "\n", "QUIT\n", "ORDERS\n{"#".repeat(40_000)}\n")
  words = each("", "ORDERS", "CANCEL 1", "QUIT", "PLAN", "BLADE", "ODRERS", "é")
  with_server(() => {
    for size in [0, 9, 32 * 1024 - 1, 32 * 1024, 32 * 1024 + 1, 32 * 1024 + 2, 100_000] {
      line = words + " ".repeat(max(size - words.size, 0))
      for text in [before + line, "{before}{line}\r"] {
        expect send_last(text) == send_last("{text}\n")
      }
    }
  })
}

test "a web page's request is no command, even as a last line" with scenarios {
  with_server(() => {
    expect send_last("POST / HTTP/1.1\r\nHost: mill\r\n\r\nORDERS") == ""
  })
}

test "a command with the wrong words is enough to show that it's a console" with scenarios {
  with_server(() => {
    expect send("a", "ORDER 1\nODRER\nORDERS\n").ends_with("no such command\nOK\n")
  })
}

test "UNDO as the first line is refused, and the connection stays open" with scenarios {
  with_server(() => {
    expect send("a", "UNDO\n") == "ERR nothing_to_undo there is no cut to take back\n"
    expect send("a", "ORDERS\n") == "OK\n"
  })
}

test "a refusal or a mistake leaves the log and the orders as they were" with scenarios {
  with_server(() => {
    _ = send(
      "a",
      "ORDER 2 2 6 4\nTAPER 12 10 4\nLOAD\nCLAMP 2\nBLADE 10\nSAW\nBLADE 7\nSAW\nBLADE 2\n",
    )
    before = send("a", "SHOW\nTALLY\nORDERS\n")
    expect before.contains("boards=64") and before.contains("filled=1/2")

    for line in ["SAW", "UNLOAD", "LOAD", "CANCEL 2", "BLADE x", "SAWW", "#".repeat(40_000)] {
      expect send("a", "{line}\n").starts_with("ERR")
      expect send("a", "SHOW\nTALLY\nORDERS\n") == before
    }
  })
}

test "a question leaves the log, the orders and the next scan as they were" with scenarios {
  // There's no ninth section, so that question is refused.
  question =
    each("HELP", "PLAN", "PLAN TRIM", "SHOW", "SHOW 1", "SHOW 9", "STATUS", "TALLY", "ORDERS")
  with_server(() => {
    _ = send("a", "TAPER 12 10 4\nLOAD\nORDER 2 2 6 4\nCLAMP 2\nBLADE 10\nSAW\nBLADE 7\nSAW\n")
    expect send("a", "OVAL 1 1\n") == "OK sections=1 cells=1\n"

    expect send("a", "{question}\n").starts_with("ERR") == (question == "SHOW 9")
    expect send("a", "TALLY\n") == "OK log=390 boards=64 sawdust=66 offcuts=10 remaining=250\n"
    expect send("a", "ORDERS\n") == "ORDER 1 size=2x6x4 filled=1/2\nOK\n"
    expect send("a", "STATUS\n") == "OK height=7 width=12 turned=0 clamp=2 blade=7\n"
    expect send("a", "OVAL 1 1\n") == "OK sections=2 cells=2\n"
  })
}

test "a connection is closed after two hours of silence" with scenarios {
  with_server(() => {
    expect send("a", "ORDER 1 5 20 3\n") == "OK order=1\n"
    wait(119m)
    expect send("a", "CANCEL 1\n") == "OK\n"
    wait(121m)
    expect write_bytes("a", "", 1s).is_closed()
  })
}

test "consoles that work at once each have their own mill" with scenarios {
  with_server(() => {
    replies = simulate(only: [], () => tasks.map_index(3, i => {
      send("console-{i}", "ORDER {i + 1} 5 20 3\nORDERS\n")
    }))

    for i, reply in replies {
      expect reply == "OK order=1\nORDER 1 size=5x20x3 filled=0/{i + 1}\nOK\n"
    }
  })
}

// Sends a line at a time, so that other consoles' commands come in between.
fn saw_a_log(connection: Str, diameter: Int) -> List<Text> {
  commands =
    "ORDER 2 2 6 2; TAPER {diameter} 10 2; LOAD; CLAMP 2; BLADE 9; SAW; BLADE 6; SAW; TALLY; ORDERS"
      + "; UNDO; TALLY; ORDERS"
  commands.split_text("; ").map(command => send(connection, "{command}\n"))
}

test "consoles that saw at once are told what they would be alone" with scenarios {
  with_server(() => {
    alone = List.filled_by(3, i => saw_a_log("alone-{i}", 10 + i))
    expect alone.all(replies => replies[9].contains("filled=1/2"))
    expect alone.all(replies => replies[12].contains("filled=0/2"))
    expect simulate(only: [], () => tasks.map_index(3, i => saw_a_log("console-{i}", 10 + i)))
      == alone
  })
}

test "a shutdown doesn't wait for an idle console" with scenarios {
  with_server(() => {
    expect send("a", "ORDERS\n") == "OK\n"
    since = checkpoint()
    send_sigterm()
    expect since.exit_codes() == [0]
    expect checkpoint().at - since.at < 1000
  })
}
