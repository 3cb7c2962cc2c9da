// Draws whole sessions, with several logs, and checks every reply from the console's side.
import ./console { Session }
import ./ledger { field, Ledger, number }
import ./protocol

type Sawyer { session: Session = Session(), ledger: Ledger = Ledger() }

// A refusal is shortened to its name.
fn Sawyer.ask(edit self, command: Str) -> Text {
  reply = @session.run(protocol.parse(command)) catch refusal { "ERR {refusal.name}" }
  reply.trim_end()
}

// Sends a command, and then checks the mill's books against the console's.
fn Sawyer.send(edit self, command: Str) -> Text {
  reply = @ask(command)
  if not reply.starts_with("ERR") { @ledger.enter(command, reply) }
  expect @ask("TALLY") == @ledger.tally()
  expect @ask("ORDERS") == @ledger.order_list()
  reply
}

type Few = Int where 1 <= it <= 3
type Small = Int where 1 <= it <= 6
type Inset = Int where 0 <= it <= 2
type Quarters = Int where 0 <= it <= 3

// The feed only slows in the two largest.
table Girth | cells: Int {
  pole      | 9
  stout     | 34
  trunk     | 14
  giant     | 41
}

// A box with some air on its left and on top, and with its bottom right corner cut off. It may have
// a knothole, so no two of its sides need look alike.
data Shape { left: Inset, top: Inset, corner: Small, knot: (Small, Small)? }

data Log { width: Girth, height: Girth, shapes: [Shape; 3], length: Few, offset: (Small, Small) }

fn Log.has_wood(self, along: Int, x: Int, y: Int) -> Bool {
  shape = @shapes[along]
  is_knot = shape.knot is some((right, up)) and x == right and y == up
  x >= shape.left
    and y < @height.cells - shape.top
    and @width.cells - x + y > shape.corner
    and not is_knot
}

fn Sawyer.load(edit self, log: Log) {
  for along in 0..log.length {
    rows = List.filled_by(log.height.cells, y => {
      List
        .filled_by(log.width.cells, x => Text(if log.has_wood(along, x, y) { "#" } else { "." }))
        .join("")
    })

    _ = @send("DRAW {rows.reversed().join("/")} {log.offset.0} {-log.offset.1}")
  }

  expect @send("LOAD").starts_with("OK")
}

// A slice is the usual round of steps, with the blade some way under the top of the wood. The
// single steps after it are often refused.
type Action =
  | slice(Quarters, Small)
  | order(Few, Few, Small, Few)
  | cancel(Small)
  | clamp(Small)
  | turn(Few)
  | saw(Inset, Small)
  | unload

fn Sawyer.act(edit self, action: Action) {
  match action {
    :slice(quarters, depth) => {
      _ = @send("UNCLAMP")
      if quarters > 0 { _ = @send("TURN {90 * quarters}") }
      blade = max(number(field(@ask("STATUS"), "height")) - 1 - depth, 0)
      for command in ["CLAMP 2", "BLADE {blade}", "SAW"] { _ = @send(command) }
    }
    :order(count, thickness, width, length) => {
      expect @send("ORDER {count} {thickness} {width} {length}").starts_with("OK")
    }
    :cancel(age) => {
      id = @ledger.last_id + 1 - age
      expected = if @ledger.has_order(id) { "OK" } else { "ERR no_such_order" }
      expect @send("CANCEL {id}") == expected
    }
    :clamp(height) => _ = @send("CLAMP {height + 1}")
    :turn(quarters) => _ = @send("TURN {90 * quarters}")
    :saw(tens, ones) => for command in ["BLADE {10 * tens + ones - 1}", "SAW"] {
      _ = @send(command)
    }
    :unload => _ = @send("UNLOAD")
  }
}

test "what a console is told adds up to TALLY and ORDERS, from log to log" (
  wanted: [(Few, Few, Small, Few); 3],
  jobs: [(Log, [Action; 8]); 3],
) {
  var sawyer = Sawyer {}
  for (count, thickness, width, length) in wanted {
    sawyer.act(:order(count, thickness, width, length))
  }

  for (log, actions) in jobs {
    sawyer.load(log)
    for action in actions { sawyer.act(action) }
    for command in ["UNCLAMP", "UNLOAD"] { _ = sawyer.send(command) }
    expect sawyer.ledger.remaining() == 0
  }
}
