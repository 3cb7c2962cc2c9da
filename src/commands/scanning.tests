// Scanning a log, loading it and looking at it.
import ./client { ask, Client, plank }

test "the scanner counts the cells of each section" {
  var client = Client {}
  expect client.ask("OVAL 4 4") == "OK sections=1 cells=12"
  expect client.ask("DRAW .#./#.#/### 5 -7") == "OK sections=2 cells=18"
  expect client.ask("TAPER 4 2 3") == "OK sections=5 cells=44"  // 13, 9 and 4 more
  expect client.ask("RESCAN; OVAL 1 1") == "OK sections=1 cells=1"
}

test "a section has to fit in the frame" {
  expect ask("OVAL 2 2 89 -89; OVAL 2 2 -89 89") == "OK sections=2 cells=8"
  expect ask("OVAL 2 2 {each("90 0", "-90 0", "0 90", "0 -90")}") == "ERR outside"
  expect ask("OVAL 2 2 1") == "ERR arguments"
}

test "a drawing has to be a rectangle with some wood in it" {
  drawing = each("##/#", "##/", "/", "../..", "#x", "#é", "#".repeat(181), "#/".repeat(180) + "#")
  expect ask("DRAW {drawing}") == "ERR drawing"
}

test "sections that would make the log too long are all left out" {
  var client = Client {}
  expect client.ask("TAPER 1 1 62; TAPER 1 1 3") == "ERR too_many_sections"
  expect client.ask("TAPER 1 1 2") == "OK sections=64 cells=64"
}

test "a loaded log takes the room of all its sections, and empties the scanner" {
  var client = Client {}
  expect client.ask("STATUS") == "OK height=0 width=0 turned=0 clamp=open blade=180"
  expect client.ask("LOAD") == "ERR not_scanned"
  expect client.ask("OVAL 10 6; OVAL 10 6 3 0; LOAD")
    == "OK height=6 width=13 turned=0 clamp=open blade=180"
  expect client.ask("OVAL 1 1") == "OK sections=1 cells=1"
  expect client.ask("LOAD") == "ERR loaded"
}

test "the blade moves with no log, and RESCAN leaves the carriage alone" {
  var client = Client {}
  expect client.ask("BLADE 7") == "OK height=0 width=0 turned=0 clamp=open blade=7"
  expect client.ask("{plank}; LOAD") == "OK height=2 width=6 turned=0 clamp=open blade=180"
  expect client.ask("OVAL 1 1; RESCAN; TALLY")
    == "OK log=12 boards=0 sawdust=0 offcuts=0 remaining=12"
  expect client.ask("UNLOAD; LOAD") == "ERR not_scanned"
}

test "odd and even ovals lie out of line" {
  var client = Client {}
  expect client.ask("OVAL 20 20; OVAL 20 20; LOAD; UNLOAD")
    == "BOARD size=20x6x2 cells=240 order=none\nOK sawdust=0 offcuts=392"
  expect client.ask("OVAL 20 20; OVAL 21 21; LOAD; UNLOAD") == "OK sawdust=0 offcuts=665"
}

test "SHOW draws the wood as it lies, with the clamps and the blade" {
  var client = Client {}
  expect client.ask("SHOW") == "ERR empty"
  _ = client.ask("DRAW #.../#.../####; DRAW #.../##../###.; LOAD; TURN 90; CLAMP 2; BLADE 3")
  expect client.ask("SHOW") == """
    ROW   3  ### <- blade
    ROW   2  #+.
    ROW   1 |#..|
    ROW   0 |+..|
    OK height=4 width=3 turned=90 clamp=2 blade=3
    """
  expect client.ask("SAW; UNCLAMP; SHOW 2") == """
    ROW   2  ##
    ROW   1  #.
    ROW   0  ..
    OK height=3 width=2 turned=90 clamp=open blade=3
    """
  expect client.ask("SHOW 3") == "ERR no_such_section"
}

test "sections keep their order, and an offset goes right and up" {
  var client = Client {}
  expect client.ask("DRAW #; {each("DRAW #", "OVAL 1 1")} 2 1; LOAD; SHOW 1")
    .starts_with("ROW   1  ...\nROW   0  #..\n")
  expect client.ask("SHOW 2").starts_with("ROW   1  ..#\nROW   0  ...\n")
  expect ask("TAPER 3 1 2; LOAD; SHOW 2").starts_with("ROW   2  ...\nROW   1  .#.\nROW   0  ...\n")
}
