// These tests run the real main on a simulated network and clock.
import tasks
import server/scenarios { checkpoint, send_sigterm, wait, write_bytes }

fn with_server(scenario: fn()) {
  scenarios.run(main, settings: ["--listen", "127.0.0.1:8090"], scenario)
}

// Sends text on the named connection, which stays open, and returns what arrives within a second.
fn send(connection: Str, text: Str) -> Text {
  write_bytes(connection, text, 1s).bytes().utf8_lossy()
}

test "a console lists the boards that it needs, and quits" with scenarios {
  with_server(() => {
    expect send("a", "ORDER 2 5 20 3\r\n\norders\n")
      == "OK order=1\nORDER 1 size=5x20x3 filled=0/2\nOK\n"

    reply = write_bytes("a", "QUIT\nORDERS\n", 1s)
    expect reply.bytes() == "OK\n" and reply.is_closed()
  })
}

test "a stranger is shut out, but a typing mistake or a break loses nothing" with scenarios {
  with_server(() => {
    reply = write_bytes("stranger", "EHLO mill\nORDERS\n", 1s)
    expect reply.bytes() == "ERR unknown there is no such command\n" and reply.is_closed()

    expect send("a", "ORDER 1 5 20 3\nODRERS\n")
      == "OK order=1\nERR unknown there is no such command\n"
    wait(1h)
    expect send("a", "CANCEL 1\n") == "OK\n"
  })
}

test "a line that's too long ends only a connection that begins with it" with scenarios {
  with_server(() => {
    line = "DRAW {"#".repeat(40_000)}\n"
    expect send("a", "ORDER 1 5 20 3\n{line}CANCEL 1\n")
      == "OK order=1\nERR too_long the line is too long\nOK\n"

    reply = write_bytes("stranger", line, 1s)
    expect reply.bytes() == "ERR too_long the line is too long\n" and reply.is_closed()
  })
}

test "consoles that work at once each have their own mill" with scenarios {
  with_server(() => {
    replies = simulate(only: [], () => tasks.map_index(3, i => {
      send("console-{i}", "ORDER {i + 1} 5 20 3\nORDERS\n")
    }))

    for i, reply in replies {
      expect reply == "OK order=1\nORDER 1 size=5x20x3 filled=0/{i + 1}\nOK\n"
    }
  })
}

test "a shutdown doesn't wait for an idle console" with scenarios {
  with_server(() => {
    expect send("a", "ORDERS\n") == "OK\n"
    since = checkpoint()
    send_sigterm()
    expect since.exit_codes() == [0]
    expect checkpoint().at - since.at < 1000
  })
}
