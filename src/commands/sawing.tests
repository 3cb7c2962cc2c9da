// Clamping, turning and sawing, and the board that a piece gives without TRIM.
import ./client { ask, Client, diamond }

test "a log turns only while the clamps are open" {
  var client = Client {}
  expect client.ask("OVAL 10 6; LOAD; TURN 90; BLADE 7; CLAMP 3")
    == "OK height=10 width=6 turned=90 clamp=3 blade=7"
  expect client.ask("TURN 90") == "ERR clamped"
  expect client.ask("UNCLAMP; TURN 270") == "OK height=6 width=10 turned=0 clamp=open blade=7"
}

test "an empty carriage has nothing to clamp or turn" {
  expect ask(each("CLAMP 2", "TURN 90")) == "ERR empty"
}

test "heights and angles are checked" {
  command = each("CLAMP 1", "CLAMP 181", "BLADE -1", "BLADE 181", "TURN 45", "TURN 360")
  expect ask("OVAL 10 6; LOAD; {command}") == "ERR number"
}

test "a pass makes one layer of sawdust, and takes off what's above it" {
  var client = Client {}
  expect client.ask("{diamond}; LOAD; CLAMP 2; BLADE 4; SAW")
    == "FEED 400\nBOARD size=1x2x1 cells=2 order=none\nOK sawdust=4 offcuts=0 ms=250"
  expect client.ask("TALLY") == "OK log=24 boards=2 sawdust=4 offcuts=0 remaining=18"
  expect client.ask("UNLOAD") == "ERR clamped"
  expect client.ask("UNCLAMP; UNLOAD; TALLY")
    == "OK log=24 boards=10 sawdust=4 offcuts=10 remaining=0"
  expect client.ask("OVAL 2 2; LOAD; TALLY") == "OK log=4 boards=0 sawdust=0 offcuts=0 remaining=4"
}

test "a pass has to clear the bed and the clamps" {
  var client = Client {}
  expect client.ask("SAW") == "ERR empty"
  expect client.ask("{diamond}; LOAD; BLADE 4; SAW") == "ERR unclamped"
  expect client.ask("CLAMP 3; BLADE 0; SAW") == "ERR hits_bed"
  expect client.ask("BLADE {each(1..=3)}; SAW") == "ERR hits_clamp"
  expect client.ask("TALLY") == "OK log=24 boards=0 sawdust=0 offcuts=0 remaining=24"
  expect client.ask("BLADE 4; SAW")
    == "FEED 400\nBOARD size=1x2x1 cells=2 order=none\nOK sawdust=4 offcuts=0 ms=250"
}

test "a pass above the wood cuts nothing, but can still hit a clamp" {
  expect ask("{diamond}; LOAD; CLAMP 2; BLADE {each(6, 180)}; SAW")
    == "FEED 400\nOK sawdust=0 offcuts=0 ms=250"
  expect ask("{diamond}; LOAD; CLAMP 9; BLADE 8; SAW") == "ERR hits_clamp"
}

test "a turn is clockwise, and the wood settles on the bed" {
  var client = Client {}
  _ = client.ask("DRAW #..../#..../#..../#..../##### 40 -30; LOAD; TURN 90")
  expect client.ask("CLAMP 2; BLADE 4; SAW") == "FEED 400\nOK sawdust=5 offcuts=0 ms=250"
  expect client.ask("UNCLAMP; TURN 90") == "OK height=1 width=4 turned=180 clamp=open blade=4"
}

test "the feed slows where the cut is wider than 30 cells" {
  expect ask(
    "OVAL 180 7; OVAL 60 7; OVAL 31 7; OVAL 30 7; OVAL 9 1 0 3; LOAD; CLAMP 2; BLADE 3; SAW"
  ).lines()[0] == "FEED 66 200 387 400 400"
}

test "the feed follows the wood as it lies now, after turns and earlier passes" {
  var client = Client {}
  _ = client.ask("OVAL 7 100; OVAL 7 50 0 25; LOAD; TURN 90; CLAMP 2; BLADE 6")
  expect client.ask("SAW").lines()[0] == "FEED 230 400"  // The edges have 52 and 26 cells.

  // This takes 15 cells from the end where both sections have wood.
  _ = client.ask("UNCLAMP; TURN 270; CLAMP 2; BLADE 85; SAW; UNCLAMP; TURN 90; CLAMP 2; BLADE 3")
  expect client.ask("SAW").lines()[0] == "FEED 141 342"  // There are 85 and 35 left in the middle.
  expect client.ask("SAW").lines()[0] == "FEED 400 400"
}

test "a pass takes as long as its sections do, and a hollow doesn't slow it" {
  solid = "#".repeat(60)
  hollow = "#" + ".".repeat(58) + "#"
  base = "{solid}/{solid}/{solid}"
  expect ask("DRAW {solid}/{base}; DRAW {hollow}/{base}; LOAD; CLAMP 2; BLADE 3; SAW")
    == "FEED 200 400\nOK sawdust=62 offcuts=0 ms=750"
}

test "a board is as wide as the narrowest place along it" {
  expect ask("DRAW ######/######; DRAW .#####/#####.; DRAW ######/######; LOAD; UNLOAD")
    == "BOARD size=2x4x3 cells=24 order=none\nOK sawdust=0 offcuts=10"
}

test "a crooked piece is narrower than any of its sections" {
  expect ask("DRAW ######; DRAW ###### 4 0; LOAD; UNLOAD")
    == "BOARD size=1x2x2 cells=4 order=none\nOK sawdust=0 offcuts=8"
}

test "a board is taken from the wider side of a hole" {
  expect ask("DRAW #######/#######/#######; DRAW #######/##.####/#######; LOAD; UNLOAD")
    == "BOARD size=3x4x2 cells=24 order=none\nOK sawdust=0 offcuts=17"
}

test "a slab that tapers away is all offcuts" {
  expect not ask("TAPER 20 16 5; LOAD; CLAMP 2; BLADE 15; SAW").contains("BOARD")
}

test "turns add up" {
  (first, second) = (each(90, 180, 270), each(90, 180, 270))
  expect ask("OVAL 2 2; LOAD; TURN {first}; TURN {second}")
    .contains(" turned={(first + second) % 360} ")
}
