// Draws whole sessions, with several logs, and checks every reply from the console's side.
import ./commands/client { Client }
import ./ledger { field, Ledger, number }
import ./model { Cell, Model, Want, Yield }
import ./units { Dimensions }

type Sawyer {
  client: Client = Client {},
  ledger: Ledger = Ledger(),
  model: Model = Model { cells: [], length: 0 },
  blade: Int = 180,
  before_cut: Memory? = none,
}

// How things stood just before a cut, and what the console saw then.
data Memory { model: Model, blade: Int, answers: List<Text> }

// Sends a command, and then checks the mill's books against the console's.
fn Sawyer.send(edit self, command: Str) -> Text {
  reply = @client.ask(command)
  if not reply.starts_with("ERR") { @ledger.enter(command, reply) }
  expect @client.ask("TALLY") == @ledger.tally()
  expect @client.ask("ORDERS") == @ledger.order_list()
  reply
}

// Takes a step on both the mill and the model, and compares what they give.
fn Sawyer.step(edit self, command: Str) -> Text {
  may_cut = command.cut(' ').0 is "SAW" | "UNLOAD"
  before: Memory? = if may_cut { @remember() } else { none }
  wants = @ledger.wants(command)
  reply = @send(command)
  expect (reply == "ERR no_such_order") == (wants is none)
  expected = @step_model(command, wants else return reply)
  expect reply.starts_with("ERR") == (expected is none)
  if expected is some(given) and may_cut {
    expect reply.lines().map(line => copy without_usual_order(line)) == lines_for(given)
  }

  if before is some(memory) and @model.cells.size < memory.model.cells.size { @before_cut = memory }

  expect @ledger.remaining() == @model.cells.size
  expect @client.ask("STATUS").starts_with("OK height={@model.height()} width={@model.width()} ")
  reply
}

fn Sawyer.look(edit self) -> List<Text> {
  ["SHOW", "SHOW 1", "STATUS", "TALLY"].map(question => @client.ask(question))
}

fn Sawyer.remember(edit self) -> Memory {
  answers = @look()
  Memory { model: @model, blade: @blade, answers }
}

fn Sawyer.undo(edit self) {
  reply = @send("UNDO")
  before = @before_cut.take() else {
    expect reply == "ERR nothing_to_undo"
    return
  }

  expect reply == @client.ask("STATUS")
  expect @look() == before.answers
  @model = before.model
  @blade = before.blade
}

fn without_usual_order(line: Str) -> Str {
  if line.contains("section=") { line } else { line.cut_text(" order=").0 }
}

fn Sawyer.step_model(edit self, command: Str, wants: [Want]) -> Yield? {
  match command.words().list() {
    ["CLAMP", _] if @model.cells.is_empty() => return none
    ["CLAMP", height] => @model.clamp = number(height)
    ["UNCLAMP"] => @model.clamp = none
    ["BLADE", height] => @blade = number(height)
    ["TURN", degrees] => return @model.turn(number(degrees) / 90)
    ["SAW", ..] => return @model.saw(@blade, wants)
    ["UNLOAD", ..] => return @model.unload(wants)
    else => panic("{command} isn't a step")
  }

  Yield {}
}

// The reply to a pass or an unloading, without the untrimmed board's order, which the ledger
// checks.
fn lines_for(given: Yield) -> List<Text> {
  sawdust = given.sawdust.sum() + given.trimming_dust
  var lines = List<Text>(), last = "OK sawdust={sawdust} offcuts={given.offcuts}"
  if not given.sawdust.is_empty() {
    speeds = given.sawdust.map(cells => min(400, 12_000 / max(cells, 1)))
    lines.push("FEED {speeds.map(speed => "{speed}").join(" ")}")
    last.add(" ms={speeds.sum(speed => (100_000 + speed - 1) / speed)}")
  }

  for it in given.trimmed {
    lines.push("{board_line(it.size)} order={it.order} section={it.along + 1} column={it.x}")
  }

  if given.board is some(size) { lines.push(board_line(size)) }
  lines + [last]
}

fn board_line(size: Dimensions) -> Text {
  cells = size.thickness * size.width * size.length
  "BOARD size={size.thickness}x{size.width}x{size.length} cells={cells}"
}

// Follows a plan, and checks each of its promises, and its picture, against what really happens.
fn Sawyer.follow_plan(edit self, may_trim: Bool) {
  plan = @send(if may_trim { "PLAN TRIM" } else { "PLAN" })
  if @model.cells.is_empty() {
    expect plan == "ERR empty"
    return
  }

  @model.mark()
  (start, blade) = (copy @model, @blade)
  var lines = List<Text>(), digits = Map<(Int, Int), (Int, Char)>(), fills = 0
  for command in plan.lines().filter_map(line => line.strip_prefix("STEP ")) {
    reply = @step(command)
    expect not reply.starts_with("ERR")
    lines.push("STEP {command}")
    for index, board in reply.lines().filter(line => line.starts_with("BOARD")) {
      lines.push(board)
      order = field(board, "order")
      if order == "none" { continue }
      fills += 1
      for cell in @model.last_boards[index] {
        here = (cell.along, Char(order[order.size - 1]))
        edit nearest = digits.get_or_insert(cell.mark else panic("every cell was marked"), here)
        if here.0 < nearest.0 { nearest = here }
      }
    }
  }

  // A plan ends with a cut that gives an order a board.
  if lines.find_last_where(line => line.starts_with("STEP")) is some(last) {
    expect lines[last + 1..].any(board => field(board, "order") != "none")
  }

  lines.push("OK fills={fills} missing={@ledger.missing()}")
  expect plan == (picture(start, blade, digits) + lines).join("\n")
}

// The model as it's seen from its first end, with a digit at some places. Each digit is kept with
// the section that it was seen in.
fn picture(model: Model, blade: Int, digits: Map<(Int, Int), (Int, Char)>) -> List<Text> {
  var depths = Map<(Int, Int), Int>(), rows = List<Text>()
  for cell in model.cells { depths.increment((cell.x, cell.y)) }

  width = model.width()
  for y in reverse 0..model.height() {
    var wood = ""
    for x in 0..width {
      depth = depths.get((x, y)) else 0
      symbol: Char = if depth == 0 { '.' } else if depth < model.length { '+' } else { '#' }
      wood.push_char(if digits.get((x, y)) is some((_, digit)) { digit } else { symbol })
    }

    row = if y < (model.clamp else 0) { "|{wood}|" } else { " {wood}" }
    rows.push("ROW {"{y}".pad_start(3)} {row}{if y == blade { " <- blade" } else { "" }}")
  }

  rows
}

type Few = Int where 1 <= it <= 3
type Small = Int where 1 <= it <= 6
type Inset = Int where 0 <= it <= 2
type Quarters = Int where 0 <= it <= 3

// The feed only slows in the two largest.
table Girth | cells: Int {
  pole      | 9
  stout     | 34
  trunk     | 14
  giant     | 41
}

// A box with some air on its left and on top, and with its bottom right corner cut off. It may have
// a knothole, so no two of its sides need look alike.
data Shape { left: Inset, top: Inset, corner: Small, knot: (Small, Small)? }

data Log { width: Girth, height: Girth, shapes: [Shape; 3], length: Few, offset: (Small, Small) }

fn Log.has_wood(self, along: Int, x: Int, y: Int) -> Bool {
  shape = @shapes[along]
  is_knot = shape.knot is some((right, up)) and x == right and y == up
  x >= shape.left
    and y < @height.cells - shape.top
    and @width.cells - x + y > shape.corner
    and not is_knot
}

fn Sawyer.load(edit self, log: Log) {
  @model = Model { cells: [], length: log.length }
  for along in 0..log.length {
    var rows = List<Text>()
    for y in reverse 0..log.height.cells {
      var row = ""
      for x in 0..log.width.cells {
        if log.has_wood(along, x, y) { @model.cells.push(Cell { along, x, y }) }
        row.push(if log.has_wood(along, x, y) { '#' } else { '.' })
      }

      rows.push(row)
    }

    _ = @send("DRAW {rows.join("/")} {log.offset.0} {-log.offset.1}")
  }

  @model.settle()
  @blade = 180
  @before_cut = none
  expect @send("LOAD")
    == "OK height={@model.height()} width={@model.width()} turned=0 clamp=open blade=180"
}

// The orders that a trim names. There may be none, or repeats, or a number that isn't in the book.
data Naming { count: Quarters, ids: [Small; 3] }

fn Naming.words(self) -> Text { "TRIM" + @ids[..@count].map(id => " {id}").join("") }

// A slice is the usual round of steps, with the blade some way under the top of the wood. The
// single steps after it are often refused.
type Action =
  | slice(Quarters, Small)
  | follow_plan(Bool)
  | trim(Quarters, Small, Naming)
  | order(Few, Few, Small, Few)
  | cancel(Small)
  | clamp(Small)
  | turn(Few)
  | saw(Inset, Small)
  | saw_again(Naming?)
  | unload
  | undo

// Each order is a count, a thickness, a width and a length. The tests draw counts of several types.
fn Sawyer.order<Count: Shown>(edit self, wanted: [(Count, Few, Small, Few)]) {
  for (count, thickness, width, length) in wanted {
    expect @send("ORDER {count} {thickness} {width} {length}").starts_with("OK")
  }
}

fn Sawyer.slice(edit self, quarters: Int, depth: Int, saw: Str) {
  _ = @step("UNCLAMP")
  if quarters > 0 { _ = @step("TURN {90 * quarters}") }
  blade = max(@model.height() - 1 - depth, 0)
  for command in ["CLAMP 2", "BLADE {blade}", saw] { _ = @step(command) }
}

fn Sawyer.act(edit self, action: Action) {
  match action {
    :slice(quarters, depth) => @slice(quarters, depth, "SAW")
    :trim(quarters, depth, naming) => @slice(quarters, depth, "SAW {naming.words()}")
    :follow_plan(may_trim) => @follow_plan(may_trim)
    :order(count, thickness, width, length) => @order([(count, thickness, width, length)])
    :cancel(age) => {
      id = @ledger.last_id + 1 - age
      expected = if @ledger.has_order(id) { "OK" } else { "ERR no_such_order" }
      expect @send("CANCEL {id}") == expected
    }
    :clamp(height) => _ = @step("CLAMP {height + 1}")
    :turn(quarters) => _ = @step("TURN {90 * quarters}")
    :saw(tens, ones) => for command in ["BLADE {10 * tens + ones - 1}", "SAW"] {
      _ = @step(command)
    }
    :saw_again(naming) => _ = @step(if naming is some(it) { "SAW {it.words()}" } else { "SAW" })
    :unload => _ = @step("UNLOAD")
    :undo => @undo()
  }
}

test "what a console is told matches the model, and adds up to TALLY and ORDERS from log to log" (
  wanted: [(Few, Few, Small, Few); 3],
  jobs: [(Log, [Action; 8]); 3],
) {
  var sawyer = Sawyer {}
  sawyer.order(wanted)

  for (log, actions) in jobs {
    sawyer.load(log)
    for action in actions { sawyer.act(action) }
    for command in ["UNCLAMP", "UNLOAD"] { _ = sawyer.step(command) }
    expect sawyer.ledger.remaining() == 0
  }
}

test "a plan's boards and picture come true, wherever the sawyer has got to" (
  log: Log,
  wanted: [(Few, Few, Small); 3],
  slices: [(Quarters, Small); 2],
  last: Action,
) {
  // The orders that count are numbered from 9 to 11, and a picture has just their last digits.
  var sawyer = Sawyer {}
  for _ in 1..=8 {
    for action in [Action.order(1, 1, 1, 1), :cancel(1)] { sawyer.act(action) }
  }

  sawyer.order(wanted.map(((count, thickness, width)) => (count, thickness, width, Few(1))))
  sawyer.load(log)
  for (quarters, depth) in slices { sawyer.act(:slice(quarters, depth)) }

  sawyer.act(last)
  sawyer.follow_plan(false)
}

type Dozens = Int where 1 <= it <= 24

test "a plan that trims comes true too, with boards of several lengths" (
  log: Log,
  wanted: [(Dozens, Few, Small, Few); 3],
  slices: [(Quarters, Small); 2],
  last: Action,
) {
  var sawyer = Sawyer {}
  sawyer.load(log)
  for (quarters, depth) in slices { sawyer.act(:slice(quarters, depth)) }

  sawyer.act(last)
  sawyer.order(wanted)
  sawyer.follow_plan(true)
}

type Many = Int where 1 <= it <= 250

test "trimmed pieces match the model, however the wood is turned and whichever orders are named" (
  log: Log,
  wanted: [(Many, Few, Small, Few); 3],
  scarce: [(Few, Few, Small, Few); 2],
  slices: [(Quarters, Small, Naming); 5],
  last: Naming,
) {
  var sawyer = Sawyer {}
  sawyer.order(wanted)
  sawyer.order(scarce)
  sawyer.load(log)
  for (quarters, depth, naming) in slices { sawyer.act(:trim(quarters, depth, naming)) }
  for command in ["UNCLAMP", "UNLOAD {last.words()}"] { _ = sawyer.step(command) }
}

test "a cut that's taken back leaves no trace, whatever was done in between" (
  log: Log,
  wanted: [(Dozens, Few, Small, Few); 3],
  rounds: [(Quarters, Small, Naming, [Action; 2]); 3],
  last: Naming,
) {
  var sawyer = Sawyer {}
  sawyer.order(wanted)
  sawyer.load(log)
  for (quarters, depth, naming, between) in rounds {
    sawyer.act(:trim(quarters, depth, naming))
    for action in between { sawyer.act(action) }
    sawyer.undo()
    sawyer.act(:slice(0, depth))
  }

  for command in ["UNCLAMP", "UNLOAD {last.words()}"] { _ = sawyer.step(command) }
  for _ in 0..2 { sawyer.undo() }
  sawyer.follow_plan(true)
}
