// Taking back a cut.
import ./client { Client, plank, plank_and_two_orders, slabbed }

const slabbed_tally = "OK log=390 boards=0 sawdust=22 offcuts=4 remaining=364"

test "UNDO takes back a cut, and the next can be taken back in its turn" {
  var client = Client {}
  expect client.ask("{slabbed}; SAW").lines()[1] == "BOARD size=2x8x4 cells=64 order=none"
  expect client.ask("UNDO") == "OK height=10 width=12 turned=0 clamp=2 blade=7"
  expect client.ask("TALLY") == slabbed_tally
  expect client.ask("BLADE 6; SAW").lines()[1] == "BOARD size=3x8x4 cells=96 order=none"
  expect client.ask("TALLY") == "OK log=390 boards=96 sawdust=66 offcuts=22 remaining=206"
  expect client.ask("UNDO") == "OK height=10 width=12 turned=0 clamp=2 blade=6"
}

test "UNDO goes back past adjustments, refusals and questions, but only once" {
  var client = Client {}
  expect client.ask("{slabbed}; SAW; UNCLAMP; TURN 90; CLAMP 4; BLADE 3; SAW") == "ERR hits_clamp"
  expect client.ask("PLAN; UNDO") == "OK height=10 width=12 turned=0 clamp=2 blade=7"
  expect client.ask("UNDO") == "ERR nothing_to_undo"
  expect client.ask("TALLY") == slabbed_tally
}

test "UNDO puts unloaded wood back and leaves the scanner alone, until the next log is loaded" {
  var client = Client {}
  _ = client.ask("DRAW ######/######; DRAW ######/######; LOAD; TURN 90; UNLOAD; TAPER 12 10 4")
  expect client.ask("UNDO") == "OK height=6 width=2 turned=90 clamp=open blade=180"
  expect client.ask("TALLY") == "OK log=24 boards=0 sawdust=0 offcuts=0 remaining=24"
  expect client.ask("LOAD") == "ERR loaded"
  expect client.ask("UNLOAD; LOAD") == "OK height=12 width=12 turned=0 clamp=open blade=180"
  expect client.ask("UNDO") == "ERR nothing_to_undo"
}

test "a LOAD that's refused leaves the cut to be taken back" {
  (cut, reason) = each(("SAW; OVAL 1 1", "loaded"), ("UNCLAMP; UNLOAD", "not_scanned"))
  var client = Client {}
  expect client.ask("{slabbed}; {cut}; LOAD") == "ERR {reason}"
  expect client.ask("UNDO; TALLY") == slabbed_tally
}

test "UNDO needs a cut and takes no more words" {
  var client = Client {}
  expect client.ask("UNDO") == "ERR nothing_to_undo"
  expect client.ask("TAPER 12 10 4; LOAD; CLAMP 2; UNDO") == "ERR nothing_to_undo"
  expect client.ask("BLADE 10; SAW; UNDO 1") == "ERR arguments"
}

test "UNDO goes past passes through the air to the latest cut" {
  var client = Client {}
  expect client.ask("ORDER 2 2 6 4; {slabbed}; SAW").contains("order=1")
  for pass in ["SAW", "BLADE 20; SAW TRIM"] {
    expect client.ask(pass) == "FEED 400 400 400 400\nOK sawdust=0 offcuts=0 ms=1000"
  }

  expect client.ask("UNDO") == "OK height=10 width=12 turned=0 clamp=2 blade=7"
  expect client.ask("TALLY") == slabbed_tally
  expect client.ask("ORDERS") == "ORDER 1 size=2x6x4 filled=0/2\nOK"
  expect client.ask("UNDO") == "ERR nothing_to_undo"
}

test "a pass through the air isn't a cut, but one that makes only sawdust is" {
  var client = Client {}
  expect client.ask("TAPER 12 10 4; LOAD; CLAMP 2; SAW; UNDO") == "ERR nothing_to_undo"
  expect client.ask("BLADE 10; SAW; BLADE 9; SAW").ends_with("\nOK sawdust=34 offcuts=0 ms=1000")
  expect client.ask("UNDO") == "OK height=10 width=12 turned=0 clamp=2 blade=9"
}

test "a pass between two parts of the wood makes no sawdust, but is a cut" {
  var client = Client {}
  expect client.ask("DRAW ##/../##/##/##; LOAD; CLAMP 2; BLADE 3; SAW").contains("sawdust=0")
  expect client.ask("UNDO") == "OK height=5 width=2 turned=0 clamp=2 blade=3"
}

test "orders that were placed or canceled since the cut stay so" {
  var client = Client {}
  expect client.ask("ORDER 1 20 20 4; {slabbed}; SAW TRIM").lines()[1]
    == "BOARD size=2x8x4 cells=64 order=none"
  expect client.ask("CANCEL 1; ORDER 3 30 30 2; UNDO; ORDERS")
    == "ORDER 2 size=30x30x2 filled=0/3\nOK"
  expect client.ask("ORDER 1 9 9 9") == "OK order=3"
}

test "an order loses the board from a cut that's taken back, and keeps its earlier ones" {
  var client = Client {}
  expect client.ask("ORDER 2 2 6 4; {slabbed}; SAW; BLADE 4; SAW; ORDERS")
    == "ORDER 1 size=2x6x4 filled=2/2\nOK"
  expect client.ask("UNDO; ORDERS") == "ORDER 1 size=2x6x4 filled=1/2\nOK"
  expect client.ask("SAW").lines()[1] == "BOARD size=2x10x4 cells=80 order=1"
}

test "a spare board counts toward a later order only if it's cut again" {
  var client = Client {}
  expect client.ask("{plank}; LOAD; UNLOAD; ORDER 1 2 6 1; ORDERS")
    == "ORDER 1 size=2x6x1 filled=0/1\nOK"
  expect client.ask("UNDO") == "OK height=2 width=6 turned=0 clamp=open blade=180"
  expect client.ask("UNLOAD").lines()[0] == "BOARD size=2x6x1 cells=12 order=1"
  expect client.ask("ORDERS") == "ORDER 1 size=2x6x1 filled=1/1\nOK"
}

test "a trim's boards are taken back from each order that's still in the book" {
  (change, orders) = each(
    ("STATUS", "ORDER 1 size=2x3x2 filled=0/3\nORDER 2 size=2x4x3 filled=0/1"),
    ("CANCEL 1; ORDER 3 2 3 2", "ORDER 2 size=2x4x3 filled=0/1\nORDER 3 size=2x3x2 filled=0/3"),
    ("CANCEL 2", "ORDER 1 size=2x3x2 filled=0/3"),
  )
  var client = Client {}
  expect client.ask("{plank_and_two_orders()}; UNLOAD {each("TRIM", "TRIM 1")}; ORDERS")
    == "ORDER 1 size=2x3x2 filled=3/3\nORDER 2 size=2x4x3 filled=1/1\nOK"
  expect client.ask("{change}; UNDO; ORDERS") == "{orders}\nOK"
}
