// Handles one connection. Each has a mill of its own, so connections share nothing.
import net
import tasks
import server/listener
import ./console { Session }
import ./protocol
import ./refusal { Refusal }
import ./wording { refusal_line }

const max_line_size = 32 << 10  // This has room for a drawing of the whole frame.

pub const options: listener.Options = listener.Options {
  idle_timeout: 2h,  // The mill goes with its connection, so leave time for a lunch break.
  shutdown_timeout: 4s,
  files_per_connection: 0,
  memory_per_connection: 16 << 20,  // Two of the largest logs, and the planner's tables.
  limits: tasks.Limits { cpu: :per_slice(30s), memory: 64 << 20 },
}

pub fn handle_connection(edit connection: listener.Connection) {
  // A console keeps its one session, so no command can cost it the log or the orders that way.
  claim Session.new.calls.size <= 1

  var session = Session(), is_console = false
  loop {
    command = read_command(edit connection) catch Refusal(refusal) {
      connection.send(refusal_line(refusal))

      // A caller that opens with something else may be speaking another protocol. After that, a
      // slip of the fingers mustn't cost a sawyer the log.
      if refusal is :unknown | :too_long and not is_console { return }
      if refusal is :too_long { connection.skip_line() }
      is_console = true
      continue
    }

    is_console = true
    connection.send(session.run(command) catch refusal { refusal_line(refusal) })
    if command is :quit { return }
  }
}

fn read_command(edit connection: listener.Connection) -> protocol.Command {
  loop {
    connection.mark_idle()  // A shutdown doesn't wait for a connection that is between requests.
    line = read_line(edit connection) catch :too_long { fail Refusal.too_long }
    if not line.trim().is_empty() { return protocol.parse(line) }
  }
}

// Closing the sending side ends a line too.
fn read_line(edit connection: listener.Connection) -> List<u8> {
  connection.read_line(max_line_size) catch :closed {
    rest = connection.read_some(max_line_size + 2)  // This fails as :closed if nothing is left.
    line = rest.strip_suffix("\r") else rest
    if line.size > max_line_size { fail listener.EndReason.too_long }
    copy line
  }
}

pub fn send_goodbye(socket: net.Conn, reason: listener.EndReason) {
  match reason {
    :full => _ = Net.write(socket, "ERR busy too many consoles are connected\n")
    :too_long | :draining | :idle | :stopped(_) | :closed | :aborted => {}
  }
}
