// PLAN and PLAN TRIM: that a plan comes true, and how much it gets from some known logs.
import /src/ledger { field, number }
import ./client { ask, Client, diamond, plank }

// What a plan has done once it's been followed. `missing` is the boards that are still wanted.
data Followed { fills: Int, missing: Int, ordered_cells: Int }

// An order as ORDERS lists it, with the cells of one of its boards.
data Listed { cells: Int, filled: Int, wanted: Int }

fn orders_of(edit client: Client) -> List<Listed> {
  client.ask("ORDERS").lines().filter(line => line.starts_with("ORDER")).map(line => {
    size = field(line, "size").split('x').map(number)
    boards = field(line, "filled").split('/').map(number)
    Listed { cells: size[0] * size[1] * size[2], filled: boards[0], wanted: boards[1] }
  })
}

// Asks for a plan and follows it, checking what it promised.
fn follow_plan(edit client: Client, command: Str) -> Followed {
  before = orders_of(edit client)
  plan = client.ask(command)

  var replies = ""
  for step in plan.lines().filter_map(line => line.strip_prefix("STEP ")) {
    replies.add("{client.ask(step)}\n")
  }

  expect not replies.contains("ERR")
  expect replies.lines().filter(line => line.starts_with("BOARD"))
    == plan.lines().filter(line => line.starts_with("BOARD"))

  var fills = 0, missing = 0, ordered_cells = 0
  for index, order in orders_of(edit client) {
    boards = order.filled - before[index].filled
    fills += boards
    missing += order.wanted - order.filled
    ordered_cells += boards * order.cells
  }

  expect plan.ends_with("OK fills={fills} missing={missing}")
  Followed { fills, missing, ordered_cells }
}

// Sends some commands on a new connection, and then follows a plan.
fn planned(command: Str, setup: Str) -> Followed {
  var client = Client {}
  expect not client.ask(setup).starts_with("ERR")
  follow_plan(edit client, command)
}

// The commands that load a tapered log and place some orders, which are separated by ", ".
fn job(taper: Str, orders: Str) -> Text {
  "TAPER {taper}; LOAD" + orders.split_text(", ").map(it => "; ORDER {it}").join("")
}

fn without_picture(plan: Str) -> Text {
  plan.lines().filter(line => not line.starts_with("ROW")).join("\n")
}

test "a log that's thicker at one end gives the boards that its thin end would" {
  ends = each("11 11", "12 11", "11 12")
  expect ask("ORDER 1 5 11 2; TAPER {ends} 2; LOAD; PLAN").ends_with("OK fills=1 missing=0")
}

test "a butt that's 3 cm thicker doesn't cost two of five posts" {
  butt = each(64, 70)
  expect ask("ORDER 5 20 20 30; TAPER {butt} 64 30; LOAD; PLAN").ends_with("OK fills=5 missing=0")
}

type Diameter = Int where 8 <= it <= 30
type Small = Int where 1 <= it <= 9

test "following a plan gives the boards that it promised" (
  butt: Diameter,
  tip: Diameter,
  wanted: [(Small, Small, Small); 2],
) {
  orders = wanted.map(((count, thickness, width)) => "{count} {thickness} {width} 3")
  _ = planned("PLAN", job("{butt} {tip} 3", orders.join(", ")))
}

test "a plan has the ordered cells that it would with some orders left out" {
  (log, orders, least) = each(
    ("96 90 47", "50 10 20 21, 10 5 30 11", 58_800),
    ("69 60 37", "2 8 40 18, 6 5 10 12, 4 10 40 36", 60_600),
    ("121 113 25", "2 4 20 24, 10 8 40 12, 50 5 30 24, 10 10 20 24", 111_840),
    ("117 110 25", "4 4 20 24, 50 15 15 18, 4 10 10 12, 6 8 40 24, 10 5 30 12", 84_330),
  )
  expect planned("PLAN", job(log, orders)).ordered_cells >= least
}

test "a second order doesn't spoil the plan for a log that's partly sawn" {
  sawn = "TAPER 96 90 47; LOAD; CLAMP 2; BLADE 80; SAW; UNCLAMP; TURN 90"
  expect planned("PLAN", "{sawn}; ORDER 50 10 20 21; ORDER 10 5 30 11").ordered_cells >= 54_600
}

test "a plan for six orders has the ordered cells that the last would give alone" {
  orders = "2 15 15 24, 4 20 20 18, 4 4 20 18, 20 10 30 12, 10 10 20 12, 50 5 30 24"
  expect planned("PLAN", job("79 71 25", orders)).ordered_cells >= 57_600
}

test "orders that are filled don't count toward the five" {
  var client = Client {}
  for _ in 0..3 {
    _ = client.ask("ORDER 1 2 6 3")
    expect client.deliver_plank() != "none"
  }

  orders = "4 4 20 24, 50 15 15 18, 4 10 10 12, 6 8 40 24, 10 5 30 12"
  _ = client.ask(job("117 110 25", orders))
  expect follow_plan(edit client, "PLAN").ordered_cells >= 84_330
}

test "an order that's longer than the log is only missing from a plan" {
  command = each("PLAN", "PLAN TRIM")
  five = "6 20 20 12, 4 4 20 12, 20 5 10 24, 10 5 20 24, 10 15 15 18"
  alone = planned(command, job("95 81 35", five))
  expect alone.ordered_cells >= 43_800
  for orders in ["1 5 20 60, {five}", "{five}, 1 5 20 60"] {
    both = planned(command, job("95 81 35", orders))
    expect both.ordered_cells == alone.ordered_cells and both.missing == alone.missing + 1
  }
}

test "an order that's too long waits for a longer log" {
  var client = Client {}
  _ = client.ask("ORDER 1 2 6 2; {plank}; LOAD")
  for command in ["PLAN", "PLAN TRIM"] {
    expect without_picture(client.ask(command)) == "OK fills=0 missing=1"
  }

  expect client.ask("UNLOAD").lines()[0] == "BOARD size=2x6x1 cells=12 order=none"
  expect without_picture(client.ask("{plank}; {plank}; LOAD; PLAN"))
    == "STEP UNLOAD\nBOARD size=2x6x2 cells=24 order=1\nOK fills=1 missing=0"
}

test "asking again after following a plan can find another board" {
  var client = Client {}
  setup = job("104 95 26", "10 5 10 12, 10 4 20 18, 6 20 20 24")
  expect client.ask("{setup}; PLAN").ends_with("OK fills=12 missing=14")
  _ = follow_plan(edit client, "PLAN")
  expect without_picture(client.ask("PLAN")) == """
    STEP UNCLAMP
    STEP UNLOAD
    BOARD size=4x23x26 cells=2392 order=2
    OK fills=1 missing=13
    """
}

test "a sixth order doesn't spoil the plan for the five oldest" {
  six = "4 5 30 24, 50 8 40 12, 10 8 40 24, 2 5 30 24, 4 15 40 18, 4 8 20 24"
  orders = each(six, "1 5 20 60, {six}")
  expect planned("PLAN", job("104 92 36", orders)).ordered_cells >= 102_240
}

test "a sixth order doesn't spoil a plan that trims" {
  six = "50 4 20 30, 10 20 20 24, 6 8 40 30, 6 10 20 36, 4 5 10 24, 6 10 40 24"
  expect planned("PLAN TRIM", job("107 99 37", six)).ordered_cells >= 182_400
}

test "PLAN TRIM takes no more words, needs wood, and saws nothing if there are no orders" {
  expect ask("PLAN TRIM") == "ERR empty"
  expect ask("{diamond}; LOAD; {each("PLAN TRIM 1", "PLAN 1")}") == "ERR arguments"
  expect ask("{diamond}; LOAD; PLAN TRIM").ends_with("..##..\nOK fills=0 missing=0")
}

test "PLAN TRIM stops once the order is filled, and leaves the rest of the wood" {
  rows = "#.###.#####/#.#########/..###.#####/#..########/#.##.####.#/#..###.####/#.###.#####"
    + "/#.######.##/#.########./#.#####.###/#.#####.###"
  var client = Client {}
  plan = client.ask("DRAW {rows}; LOAD; ORDER 5 3 2 1; PLAN TRIM")
  expect plan.ends_with("OK fills=5 missing=0")
  expect (plan.split_text("STEP ").last() else "").contains("order=1")
  _ = follow_plan(edit client, "PLAN TRIM")
  expect number(field(client.ask("TALLY"), "remaining")) >= 26
}

// It's 10 cells higher in the middle than at its ends.
fn bowed_log() -> Text {
  sections = List.filled_by(40, i => {
    up = (10 * (39 * 39 - (2 * i - 39).pow(2)) + 39 * 39 / 2) / (39 * 39)
    "OVAL {70 - i / 4} {70 - i / 4} 0 {up}"
  })

  sections.join("; ")
}

test "PLAN TRIM finds boards across and along a piece, and in a butt or a bend" {
  (scan, order, plain, least) = each(
    ("TAPER 130 118 48", "100 10 20 24", 18, 84),
    ("TAPER 88 78 40", "200 5 10 36", 24, 68),
    ("TAPER 70 46 48", "100 4 20 18", 12, 39),
    ("TAPER 40 20 30", "10 20 20 5", 0, 3),
    (bowed_log()[..], "40 5 30 20", 10, 22),
  )
  setup = "{scan}; LOAD; ORDER {order}"
  expect planned("PLAN", setup).fills == plain
  expect planned("PLAN TRIM", setup).fills >= least
}

test "PLAN TRIM mixes sizes, and does no better with some of them canceled" {
  setup = job("88 78 40", "30 10 20 24, 20 5 30 36, 40 5 10 12")
  expect planned("PLAN", setup).ordered_cells == 102_600
  cells = planned("PLAN TRIM", setup).ordered_cells
  expect cells >= 115_200

  for ids in ["1", "2", "3", "1 2", "1 3", "2 3"] {
    canceling = ids.words().map(id => "; CANCEL {id}").join("")
    expect planned("PLAN TRIM", setup + canceling).ordered_cells <= cells
  }
}
