// SAW TRIM and UNLOAD TRIM.
import ./client { ask, Client, plank, plank_and_two_orders, ready_to_trim }

test "SAW TRIM cuts up the piece, and its kerfs are sawdust" {
  var client = Client {}
  expect client.ask("{ready_to_trim}; {each("SAW TRIM", "saw trim 1")}") == """
    FEED 400 400 400 400
    BOARD size=2x3x2 cells=12 order=1 section=1 column=2
    BOARD size=2x3x2 cells=12 order=1 section=3 column=2
    BOARD size=2x3x2 cells=12 order=1 section=1 column=6
    BOARD size=2x3x2 cells=12 order=1 section=3 column=6
    OK sawdust=64 offcuts=2 ms=1000
    """
  expect client.ask("TALLY") == "OK log=390 boards=48 sawdust=86 offcuts=6 remaining=250"
  expect client.ask("ORDERS") == "ORDER 1 size=2x3x2 filled=4/10\nOK"
}

test "an unknown order is refused ahead of an empty carriage" {
  verb = each("SAW", "UNLOAD")
  expect ask("{verb} TRIM 1") == "ERR no_such_order"
  expect ask("{verb} TRIM") == "ERR empty"
}

test "with no numbers, the order with the most cells per board is served first" {
  expect ask("{plank_and_two_orders()}; UNLOAD TRIM") == """
    BOARD size=2x4x3 cells=24 order=2 section=1 column=0
    BOARD size=2x3x2 cells=12 order=1 section=1 column=5
    BOARD size=2x3x2 cells=12 order=1 section=3 column=5
    BOARD size=2x3x2 cells=12 order=1 section=1 column=9
    OK sawdust=16 offcuts=20
    """
}

test "named orders are served in turn, and what's left goes to one that wasn't named" {
  (ids, rest) = each(
    ("1", "BOARD size=2x4x4 cells=32 order=2\nOK sawdust=12 offcuts=16"),
    ("1 2 1", "BOARD size=2x4x3 cells=24 order=2 section=1 column=8\nOK sawdust=14 offcuts=22"),
  )
  expect ask("{plank_and_two_orders()}; UNLOAD TRIM {ids}") == """
    BOARD size=2x3x2 cells=12 order=1 section=1 column=0
    BOARD size=2x3x2 cells=12 order=1 section=3 column=0
    BOARD size=2x3x2 cells=12 order=1 section=1 column=4
    {rest}
    """
}

test "boards on edge are trimmed from around a knothole" {
  var sections: List<Text> = List.filled(5, "DRAW ########/########/########/########")
  sections[2] = "DRAW ########/###.####/########/########"
  boards = [(1, 0), (3, 0), (1, 3), (4, 3), (1, 6), (3, 6)].map(((first, column)) => {
    "BOARD size=4x2x2 cells=16 order=1 section={first} column={column}\n"
  })

  expect ask("{sections.join("; ")}; LOAD; ORDER 9 2 4 2; ORDER 1 5 5 1; UNLOAD TRIM")
    == boards.join("") + "OK sawdust=40 offcuts=23"
}

test "a piece gives 200 trimmed boards at most, and what's left doesn't go to a named order" {
  lines =
    ask("TAPER 30 30 64; LOAD; CLAMP 2; BLADE 16; SAW; ORDER 500 1 1 1; BLADE 14; SAW TRIM").lines()
  expect lines[1..201].all(line => line.starts_with("BOARD size=1x1x1 cells=1 order=1 "))
  expect lines[200..].join("\n") == """
    BOARD size=1x1x1 cells=1 order=1 section=8 column=6
    BOARD size=1x22x64 cells=1408 order=none
    OK sawdust=2120 offcuts=112 ms=16000
    """
}

test "the 200 boards are shared among the orders" {
  reply = ask("TAPER 30 30 64; LOAD; ORDER 150 1 1 1; ORDER 150 1 1 1; UNLOAD TRIM 2 1")
  expect (reply.count("order=2 "), reply.count("order=1 ")) == (150, 50)
}

test "half of a tapered log gives no board, even with TRIM" {
  var client = Client {}
  reply = client.ask("TAPER 70 46 48; LOAD; ORDER 100 4 20 18; CLAMP 2; BLADE 35; SAW TRIM")
  expect not reply.contains("BOARD") and reply.ends_with("\nOK sawdust=2784 offcuts=61110 ms=23278")
  expect client.ask("ORDERS") == "ORDER 1 size=4x20x18 filled=0/100\nOK"
}

test "naming only a filled order trims nothing" {
  var client = Client {}
  expect client.ask("ORDER 1 2 2 1; {plank}; LOAD; UNLOAD; ORDERS").contains("filled=1/1")
  expect client.ask("{plank}; LOAD; ORDER 1 2 3 1; UNLOAD TRIM 1")
    == "BOARD size=2x6x1 cells=12 order=2\nOK sawdust=0 offcuts=0"
}
