import sim
import tasks
import ./area { Area }
import ./carriage { Tally }
import ./commands/client { ask, Client, diamond, plank, ready_to_trim, slabbed }
import ./orders { OrderBook }
import ./protocol { Verb }

// A carriage has no `==`, since it has a field that only proofs can read. This compares the others.
fn Session.is_same_as(self, other: Session) -> Bool {
  @scanner == other.scanner
    and state_of(@mill) == state_of(other.mill)
    and @before_cut.map(state_of) == other.before_cut.map(state_of)
}

fn state_of(mill: Mill) -> (Frozen<Scan>, Area, Text, Tally, OrderBook) {
  carriage = mill.carriage
  (carriage.log, carriage.wood, status_line(carriage), carriage.tally(), mill.book)
}

test "HELP shows how to write each command" {
  verb = each(Verb.all)
  expect ask("help").contains("HELP {verb.name.upper_ascii()}")
}

test "HELP gives the forms that trim" {
  form = each("SAW TRIM [order ...]", "UNLOAD TRIM [order ...]", "PLAN TRIM")
  expect ask("HELP").lines().has("HELP {form}")
}

test "a trim that's refused changes nothing" {
  (command, reason) = each(
    ("SAW TRIM 1 2", "no_such_order"),
    ("SAW TRIM 0", "no_such_order"),
    ("SAW TRIM x", "number"),
    ("SAW 1", "arguments"),
    ("UNLOAD 1", "arguments"),
    ("UNLOAD TRIM", "clamped"),
    ("UNLOAD TRIM 2", "no_such_order"),
  )
  var client = Client {}
  _ = client.ask(ready_to_trim)
  before = copy client.session
  expect client.ask(command) == "ERR {reason}" and client.session.is_same_as(before)
}

test "PLAN draws a pattern and lists its steps, and changes nothing" {
  var client = Client {}
  expect client.ask("PLAN") == "ERR empty"
  expect client.ask("{diamond}; LOAD; PLAN").ends_with("..##..\nOK fills=0 missing=0")
  _ = client.ask("ORDER 2 4 4 1")
  before = copy client.session
  expect client.ask("PLAN") == """
    ROW   5  ..##..
    ROW   4  .1111.
    ROW   3  #1111#
    ROW   2  #1111#
    ROW   1  .1111.
    ROW   0  ..##..
    STEP CLAMP 2
    STEP BLADE 5
    STEP SAW
    STEP UNCLAMP
    STEP TURN 180
    STEP CLAMP 2
    STEP BLADE 4
    STEP SAW
    STEP UNCLAMP
    STEP UNLOAD
    BOARD size=4x4x1 cells=16 order=1
    OK fills=1 missing=1
    """
  expect client.session.is_same_as(before)
}

test "a log that's thicker at one end gives the boards that its thin end would" {
  ends = each("11 11", "12 11", "11 12")
  expect ask("ORDER 1 5 11 2; TAPER {ends} 2; LOAD; PLAN").ends_with("OK fills=1 missing=0")
}

test "a butt that's 3 cm thicker doesn't cost two of five posts" {
  butt = each(64, 70)
  expect ask("ORDER 5 20 20 30; TAPER {butt} 64 30; LOAD; PLAN").ends_with("OK fills=5 missing=0")
}

// Asks for a plan and follows it, checking what it promised. Returns its ordered cells.
fn Client.follow_plan(edit self, command: Str = "PLAN") -> Int {
  before = @session.mill.book.orders.map(order => order.filled)
  plan = @ask(command)

  var replies = ""
  for step in plan.lines().filter_map(line => line.strip_prefix("STEP ")) {
    replies.add("{@ask(step)}\n")
  }

  expect not replies.contains("ERR")
  expect replies.lines().filter(line => line.starts_with("BOARD"))
    == plan.lines().filter(line => line.starts_with("BOARD"))

  var fills = 0, missing = 0, cells = 0
  for index, order in @session.mill.book.orders {
    boards = order.filled - before[index]
    fills += boards
    missing += order.missing()
    cells += boards * order.size.thickness * order.size.width * order.size.length
  }

  expect plan.ends_with("OK fills={fills} missing={missing}")
  cells
}

type Diameter = Int where 8 <= it <= 30
type Small = Int where 1 <= it <= 9

test "following a plan gives the boards that it promised" (
  butt: Diameter,
  tip: Diameter,
  wanted: [(Small, Small, Small); 2],
) {
  var client = Client {}
  for (count, thickness, width) in wanted { _ = client.ask("ORDER {count} {thickness} {width} 3") }
  _ = client.ask("TAPER {butt} {tip} 3; LOAD")
  _ = client.follow_plan()
}

// The commands that place some orders, which are separated by ", ".
fn ordering(orders: Str) -> Text { orders.split_text(", ").map(it => "ORDER {it}").join("; ") }

test "a plan has the ordered cells that it would with some orders left out" {
  (log, orders, least) = each(
    ("96 90 47", "50 10 20 21, 10 5 30 11", 58_800),
    ("69 60 37", "2 8 40 18, 6 5 10 12, 4 10 40 36", 60_600),
    ("121 113 25", "2 4 20 24, 10 8 40 12, 50 5 30 24, 10 10 20 24", 111_840),
    ("117 110 25", "4 4 20 24, 50 15 15 18, 4 10 10 12, 6 8 40 24, 10 5 30 12", 84_330),
  )
  var client = Client {}
  _ = client.ask("TAPER {log}; LOAD; {ordering(orders)}")
  expect client.follow_plan() >= least
}

test "a second order doesn't spoil the plan for a log that's partly sawn" {
  var client = Client {}
  _ = client.ask("TAPER 96 90 47; LOAD; CLAMP 2; BLADE 80; SAW; UNCLAMP; TURN 90")
  _ = client.ask(ordering("50 10 20 21, 10 5 30 11"))
  expect client.follow_plan() >= 54_600
}

test "a plan for six orders has the ordered cells that the last would give alone" {
  orders = "2 15 15 24, 4 20 20 18, 4 4 20 18, 20 10 30 12, 10 10 20 12, 50 5 30 24"
  var client = Client {}
  _ = client.ask("TAPER 79 71 25; LOAD; {ordering(orders)}")
  expect client.follow_plan() >= 57_600
}

test "orders that are filled don't count toward the five" {
  var client = Client {}
  for _ in 0..3 {
    _ = client.ask("ORDER 1 2 6 3")
    expect client.deliver_plank() != "none"
  }

  orders = "4 4 20 24, 50 15 15 18, 4 10 10 12, 6 8 40 24, 10 5 30 12"
  _ = client.ask("TAPER 117 110 25; LOAD; {ordering(orders)}")
  expect client.follow_plan() >= 84_330
}

// Loads a log, and follows a plan for some orders. Returns its ordered cells, and the boards that
// are still missing.
fn planned(command: Str, taper: Str, orders: Str) -> (Int, Int) {
  var client = Client {}
  _ = client.ask("TAPER {taper}; LOAD; {ordering(orders)}")
  cells = client.follow_plan(command)
  (cells, client.session.mill.book.orders.sum(order => order.missing()))
}

test "an order that's longer than the log is only missing from a plan" {
  command = each("PLAN", "PLAN TRIM")
  five = "6 20 20 12, 4 4 20 12, 20 5 10 24, 10 5 20 24, 10 15 15 18"
  (cells, missing) = planned(command, "95 81 35", five)
  expect cells >= 43_800
  for orders in ["1 5 20 60, {five}", "{five}, 1 5 20 60"] {
    expect planned(command, "95 81 35", orders) == (cells, missing + 1)
  }
}

fn without_picture(plan: Str) -> Text {
  plan.lines().filter(line => not line.starts_with("ROW")).join("\n")
}

test "an order that's too long waits for a longer log" {
  var client = Client {}
  _ = client.ask("ORDER 1 2 6 2; {plank}; LOAD")
  for command in ["PLAN", "PLAN TRIM"] {
    expect without_picture(client.ask(command)) == "OK fills=0 missing=1"
  }

  expect client.ask("UNLOAD").lines()[0] == "BOARD size=2x6x1 cells=12 order=none"
  expect without_picture(client.ask("{plank}; {plank}; LOAD; PLAN"))
    == "STEP UNLOAD\nBOARD size=2x6x2 cells=24 order=1\nOK fills=1 missing=0"
}

test "asking again after following a plan can find another board" {
  var client = Client {}
  orders = ordering("10 5 10 12, 10 4 20 18, 6 20 20 24")
  expect client.ask("TAPER 104 95 26; LOAD; {orders}; PLAN").ends_with("OK fills=12 missing=14")
  _ = client.follow_plan()
  expect without_picture(client.ask("PLAN")) == """
    STEP UNCLAMP
    STEP UNLOAD
    BOARD size=4x23x26 cells=2392 order=2
    OK fills=1 missing=13
    """
}

test "a sixth order doesn't spoil the plan for the five oldest" {
  six = "4 5 30 24, 50 8 40 12, 10 8 40 24, 2 5 30 24, 4 15 40 18, 4 8 20 24"
  expect planned("PLAN", "104 92 36", each(six, "1 5 20 60, {six}")).0 >= 102_240
}

test "a sixth order doesn't spoil a plan that trims" {
  six = "50 4 20 30, 10 20 20 24, 6 8 40 30, 6 10 20 36, 4 5 10 24, 6 10 40 24"
  expect planned("PLAN TRIM", "107 99 37", six).0 >= 182_400
}

test "PLAN TRIM takes no more words, needs wood, and saws nothing if there are no orders" {
  expect ask("PLAN TRIM") == "ERR empty"
  expect ask("{diamond}; LOAD; {each("PLAN TRIM 1", "PLAN 1")}") == "ERR arguments"
  expect ask("{diamond}; LOAD; PLAN TRIM").ends_with("..##..\nOK fills=0 missing=0")
}

test "PLAN TRIM stops once the order is filled, and leaves the rest of the wood" {
  rows = "#.###.#####/#.#########/..###.#####/#..########/#.##.####.#/#..###.####/#.###.#####"
    + "/#.######.##/#.########./#.#####.###/#.#####.###"
  var client = Client {}
  plan = client.ask("DRAW {rows}; LOAD; ORDER 5 3 2 1; PLAN TRIM")
  expect plan.ends_with("OK fills=5 missing=0")
  expect (plan.split_text("STEP ").last() else "").contains("order=1")
  _ = client.follow_plan("PLAN TRIM")
  expect client.session.mill.carriage.tally().remaining >= 26
}

test "where boards lie end to end, a plan's picture shows the one nearest the first end" {
  // Only the short board fits in the first section.
  var client = Client {}
  _ = client.ask("DRAW ##..; DRAW ####; DRAW ####; LOAD; ORDER 1 1 2 1; ORDER 1 1 4 2")
  before = copy client.session
  lines = client.ask("PLAN TRIM").lines().map(line => copy line)
  expect lines[0] == "ROW   0  1122" and lines[1].starts_with("STEP UNLOAD TRIM")
  expect lines[2..].sorted().join("\n") == """
    BOARD size=1x2x1 cells=2 order=1 section=1 column=0
    BOARD size=1x4x2 cells=8 order=2 section=2 column=0
    OK fills=2 missing=0
    """
  expect client.session.is_same_as(before)
}

// It's 10 cells higher in the middle than at its ends.
fn bowed_log() -> Text {
  sections = List.filled_by(40, i => {
    up = (10 * (39 * 39 - (2 * i - 39).pow(2)) + 39 * 39 / 2) / (39 * 39)
    "OVAL {70 - i / 4} {70 - i / 4} 0 {up}"
  })

  sections.join("; ")
}

test "PLAN TRIM finds boards across and along a piece, and in a butt or a bend" {
  (scan, order, plain, least) = each(
    ("TAPER 130 118 48", "100 10 20 24", 18, 84),
    ("TAPER 88 78 40", "200 5 10 36", 24, 68),
    ("TAPER 70 46 48", "100 4 20 18", 12, 39),
    ("TAPER 40 20 30", "10 20 20 5", 0, 3),
    (bowed_log()[..], "40 5 30 20", 10, 22),
  )
  var client = Client {}
  expect client.ask("{scan}; LOAD; ORDER {order}; PLAN").contains("OK fills={plain} ")
  _ = client.follow_plan("PLAN TRIM")
  expect client.session.mill.book.orders[0].filled >= least
}

test "PLAN TRIM mixes sizes, and does no better with some of them canceled" {
  var client = Client {}
  _ = client.ask("TAPER 88 78 40; LOAD; {ordering("30 10 20 24, 20 5 30 36, 40 5 10 12")}")
  var plain = copy client, whole = copy client
  expect plain.follow_plan() == 102_600
  cells = whole.follow_plan("PLAN TRIM")
  expect cells >= 115_200

  for ids in ["1", "2", "3", "1 2", "1 3", "2 3"] {
    var fewer = copy client
    for id in ids.words() { _ = fewer.ask("CANCEL {id}") }
    expect fewer.follow_plan("PLAN TRIM") <= cells
  }
}

type Passes = Int where 1 <= it <= 20

test "a plan needs just a few megabytes, however many boards the log has given" (
  passes: Passes,
  wanted: (Small, Small, Small),
  may_trim: Bool,
) {
  var client = Client {}
  _ = client.ask("TAPER 60 60 64; LOAD; ORDER 10000 1 1 1; CLAMP 2")
  for pass in 1..=passes { _ = client.ask("BLADE {60 - 2 * pass}; SAW TRIM") }
  _ = client.ask("CANCEL 1; ORDER {wanted.0} {wanted.1} {wanted.2} 1")
  plan = tasks.isolated(limits: tasks.Limits { memory: 4 << 20 }, () => {
    rehearsed_plan(client.session.mill, may_trim)
  })

  expect plan.contains("OK fills=")
}

test "a planner that's stopped costs only the plan" {
  command = each("PLAN", "PLAN TRIM")
  var client = Client {}
  _ = client.ask("ORDER 2 2 6 4; {slabbed}")

  // This has room for a session, but not for the planner's tables.
  sim.allow_panics(1)
  (reply, is_unchanged) = tasks.isolated(limits: tasks.Limits { memory: 300 << 10 }, () => {
    var cramped = copy client
    (cramped.ask(command), cramped.session.is_same_as(client.session))
  })

  expect reply == "ERR interrupted" and is_unchanged
}

type Word = number(Int) | small(Small) | other(Text)

test "any words get one reply, or a refusal that changes nothing" (lines: [(Verb, List<Word>); 6]) {
  var client = Client {}
  _ = client.ask("ORDER 2 2 3 1; {diamond}; LOAD; CLAMP 2; BLADE 4")
  for (verb, words) in lines {
    line = verb.name
      + words
        .map(word => match word {
          :number(number) => " {number}"
          :small(number) => " {number}"
          :other(text) => " {text}"
        })
        .join("")
    before = copy client.session
    reply = client.session.run(protocol.parse(line)) catch _ {
      expect client.session.is_same_as(before)
      continue
    }

    expect reply.ends_with("\n")
    expect reply.lines().find_where(it => it.starts_with("OK")) == reply.lines().size - 1
  }
}
