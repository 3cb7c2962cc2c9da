// Runs the built server over real sockets. Its path is in PROGRAM, and a free port is in PORT.
import exec
import net
import settings
import server/listener

// Sends one command, and returns its reply's lines. The mill has to accept it.
fn ask(edit console: listener.Connection, command: Str) -> List<Text> {
  console.send("{command}\n")
  var lines = List<Text>()
  loop {
    line = console.read_line(4096).utf8_lossy()
    if line.starts_with("ERR") { panic("{command.first_bytes(40)} was refused: {line}") }
    lines.push(line)
    if line.starts_with("OK") { return lines }
  }
}

fn with_console(port: net.Port, work: fn(edit listener.Connection) fails listener.EndReason) {
  socket = net.connect("127.0.0.1", port)
  var console = listener.wrap_outgoing(socket.id(), 60s)
  work(edit console)
}

fn main() {
  program = Env.get("PROGRAM") else panic("PROGRAM isn't set")
  port = settings.port("PORT") else panic("PORT isn't set")
  command = exec.any_program(program, ["--listen", "127.0.0.1:{port}"])
  :started(server) = exec.start(command, exec.Start { output: :pipe, error: :inherit })
    else panic("the server didn't start")
  if Exec.stream(server, :output)?.next() is none { panic("the server didn't start") }

  with_console(port, console => {
    if ask(edit console, "ORDER 1 5 20 3") != ["OK order=1"] { panic("the order wasn't taken") }
  })

  if exec.stop(server, :term, 10s) is not :exited(0) { panic("the server didn't stop cleanly") }
}
