// Runs the built server over real sockets. Its path is in PROGRAM, and a free port is in PORT.
import exec
import net
import settings
import tasks
import server/listener

// Sends one command, and returns its reply's lines. The mill has to accept it.
fn ask(edit console: listener.Connection, command: Str) -> List<Text> {
  console.send("{command}\n")
  var lines = List<Text>()
  loop {
    line = console.read_line(4096).utf8_lossy()
    if line.starts_with("ERR") { panic("{command.first_bytes(40)} was refused: {line}") }
    lines.push(line)
    if line.starts_with("OK") { return lines }
  }
}

// Sends commands whose replies don't matter.
fn send_all(edit console: listener.Connection, commands: [Text]) {
  for command in commands { _ = ask(edit console, command) }
}

// All that the mill will say of its wood and its orders.
fn look(edit console: listener.Connection) -> List<List<Text>> {
  ["SHOW", "STATUS", "TALLY", "ORDERS"].map(question => ask(edit console, question))
}

// Scans the largest log that there is.
fn scan_full_frame(edit console: listener.Connection) {
  drawing = "DRAW {List.filled(180, "#".repeat(180)).join("/")} 0 0"
  send_all(edit console, List.filled(64, drawing))
}

fn with_console(port: net.Port, work: fn(edit listener.Connection) fails listener.EndReason) {
  socket = net.connect("127.0.0.1", port)
  var console = listener.wrap_outgoing(socket.id(), 60s)
  work(edit console)
}

// Reads a number such as `sawdust=12` from a line.
fn field(line: Str, name: Str) -> Int {
  word =
    line.words().first_where(word => word.starts_with("{name}=")) else panic("no {name} in {line}")
  word.trim_prefix("{name}=").to_int() else panic("{word} isn't a number")
}

// Follows a plan for the loaded log, and checks that what the console was told adds up. Returns
// the plan's boards.
fn follow_plan(edit console: listener.Connection, command: Str) -> List<Text> {
  plan = ask(edit console, command)
  var replies = List<Text>()
  for step in plan.filter_map(line => line.strip_prefix("STEP ")) {
    replies.append(ask(edit console, step))
  }

  boards = replies.filter(line => line.starts_with("BOARD"))
  if boards.is_empty() or boards != plan.filter(line => line.starts_with("BOARD")) {
    panic("the plan's boards weren't sawn")
  }

  passes = replies.filter(line => line.starts_with("OK sawdust="))
  gone = boards.sum(line => field(line, "cells"))
    + passes.sum(line => field(line, "sawdust") + field(line, "offcuts"))
  tally = ask(edit console, "TALLY")[0]
  if gone + field(tally, "remaining") != field(tally, "log") {
    panic("{gone} cells are gone: {tally}")
  }

  boards
}

fn saw_everyday_log(edit console: listener.Connection, tip: Int) {
  send_all(edit console, ["ORDER 6 10 30 30", "ORDER 8 5 20 30"])
  send_all(edit console, ["TAPER {tip + 8} {tip} 30", "LOAD"])
  _ = follow_plan(edit console, if tip % 2 == 0 { "PLAN" } else { "PLAN TRIM" })
}

// A full frame and a full order book, with the thinnest boards, make the most work for the planner.
fn saw_largest_log(edit console: listener.Connection) {
  scan_full_frame(edit console)
  _ = ask(edit console, "LOAD")
  scan_full_frame(edit console)
  for width in 2..52 { _ = ask(edit console, "ORDER 4 1 {width} 64") }
  for command in ["SHOW", "SHOW 64"] {
    if ask(edit console, command).size != 181 { panic("{command} didn't draw every row") }
  }

  _ = follow_plan(edit console, "PLAN")
}

// Fifty orders, which one log can't use up, are planned and sawn within ten seconds.
fn saw_for_full_book(edit console: listener.Connection, plan: Str) {
  send_all(edit console, ["TAPER 180 170 64", "LOAD"])
  sizes = List.filled_by(50, n => (1 + n % 5, 2 + n, 1 + n))
  for (thickness, width, length) in sizes {
    _ = ask(edit console, "ORDER 10000 {thickness} {width} {length}")
  }

  start = Clock.monotonic()
  boards = follow_plan(edit console, plan).filter(line => not line.ends_with("order=none"))
  time = Clock.monotonic() - start
  cells = boards.sum(line => {
    (thickness, width, length) = sizes[field(line, "order") - 1]
    thickness * width * length
  })

  if cells < 582_950 or time > 10s { panic("{plan} got {cells} ordered cells in {time}") }
}

// The smallest boards make the longest replies, since every piece gives all that it may.
fn trim_smallest_boards(edit console: listener.Connection) {
  send_all(edit console, ["TAPER 180 170 64", "LOAD", "ORDER 10000 1 1 1"])

  start = Clock.monotonic()
  fills = follow_plan(edit console, "PLAN TRIM").count(line => line.contains("order=1"))
  time = Clock.monotonic() - start
  if fills < 5_000 or time > 10s { panic("the smallest order got {fills} boards in {time}") }
}

// Sends a cut, takes it back and sends it again.
fn cut_twice(edit console: listener.Connection, cut: Str) {
  before = look(edit console)
  first = ask(edit console, cut)
  _ = ask(edit console, "UNDO")
  if look(edit console) != before { panic("{cut} wasn't taken back") }
  if ask(edit console, cut) != first { panic("{cut} gave something else the second time") }
}

// The thinnest slices of a full frame, with 200 boards from each, leave the most to be remembered.
fn take_back_every_cut(edit console: listener.Connection) {
  scan_full_frame(edit console)
  send_all(edit console, ["LOAD", "CLAMP 2"])
  for _ in 0..50 { _ = ask(edit console, "ORDER 10000 1 1 1") }
  for slice in 1..=88 {
    _ = ask(edit console, "BLADE {180 - 2 * slice}")
    cut_twice(edit console, "SAW TRIM")
  }

  _ = ask(edit console, "UNCLAMP")
  cut_twice(edit console, "UNLOAD TRIM")
}

// Asks for a plan, which mustn't change the mill, and returns its last line.
fn plan_totals(edit console: listener.Connection, command: Str) -> Text {
  before = look(edit console)
  plan = ask(edit console, command)
  if look(edit console) != before { panic("{command} changed the mill") }
  plan[plan.size - 1]
}

fn plan_after_many_boards(edit console: listener.Connection) {
  send_all(edit console, ["TAPER 130 118 48", "LOAD", "ORDER 4000 1 2 2"])
  _ = follow_plan(edit console, "PLAN TRIM")
  _ = ask(edit console, "ORDER 20 4 20 24")
  for command in ["PLAN", "PLAN TRIM"] {
    totals = plan_totals(edit console, command)
    if totals != "OK fills=20 missing=0" { panic("{command} ended in {totals}") }
  }
}

// The thinnest slices from two sides of a full frame give 34,400 trimmed boards.
fn plan_after_most_boards(edit console: listener.Connection) {
  scan_full_frame(edit console)
  _ = ask(edit console, "LOAD")
  for _ in 0..4 { _ = ask(edit console, "ORDER 10000 1 1 1") }
  for side in 1..=2 {
    if side == 2 { send_all(edit console, ["UNCLAMP", "TURN 90"]) }
    _ = ask(edit console, "CLAMP 2")
    for slice in 1..=86 {
      send_all(edit console, ["BLADE {180 - 2 * slice}", "SAW TRIM"])
    }
  }

  tally = ask(edit console, "TALLY")[0]
  if tally != "OK log=2073600 boards=981088 sawdust=1069152 offcuts=19264 remaining=4096" {
    panic("the slices left {tally}")
  }

  order = ask(edit console, "ORDERS")[3]
  if order != "ORDER 4 size=1x1x1 filled=4400/10000" { panic("the slices left {order}") }
  for (command, least) in [("PLAN", 5), ("PLAN TRIM", 600)] {
    totals = plan_totals(edit console, command)
    if field(totals, "fills") < least { panic("{command} ended in {totals}") }
  }
}

fn main() {
  program = Env.get("PROGRAM") else panic("PROGRAM isn't set")
  port = settings.port("PORT") else panic("PORT isn't set")
  command = exec.any_program(program, ["--listen", "127.0.0.1:{port}"])
  :started(server) = exec.start(command, exec.Start { output: :pipe, error: :inherit })
    else panic("the server didn't start")
  if Exec.stream(server, :output)?.next() is none { panic("the server didn't start") }

  with_console(port, console => saw_for_full_book(edit console, "PLAN"))
  with_console(port, console => saw_for_full_book(edit console, "PLAN TRIM"))
  with_console(port, console => trim_smallest_boards(edit console))
  with_console(port, console => take_back_every_cut(edit console))
  with_console(port, console => plan_after_many_boards(edit console))
  with_console(port, console => plan_after_most_boards(edit console))
  _ = tasks.map_index(21, i => with_console(port, console => {
    if i == 0 { saw_largest_log(edit console) } else { saw_everyday_log(edit console, 40 + i) }
  }))

  if exec.stop(server, :term, 10s) is not :exited(0) { panic("the server didn't stop cleanly") }
}
