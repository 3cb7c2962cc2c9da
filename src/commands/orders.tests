// Placing and canceling orders, and which of them a board fills.
import ./client { ask, Client }

test "an order keeps its number when others are canceled" {
  expect ask("ORDER 1 5 20 3; ORDER 2 8 8 4; CANCEL 1; ORDER 3 180 180 64; ORDERS") == """
    ORDER 2 size=8x8x4 filled=0/2
    ORDER 3 size=180x180x64 filled=0/3
    OK
    """
  expect ask("ORDER 1 5 20 3; CANCEL 1; CANCEL 1") == "ERR no_such_order"
}

test "an order's numbers are checked" {
  words = each("0 5 20 3", "10001 5 20 3", "1 0 20 3", "1 5 181 3", "1 5 20 65", "1 5 20 x")
  expect ask("ORDER {words}") == "ERR number"
  expect ask("ORDER 1 5 20") == "ERR arguments"
}

test "a full order book has room again after a cancellation" {
  var client = Client {}
  for id in 1..=50 { expect client.ask("ORDER 1 5 20 3") == "OK order={id}" }
  expect client.ask("ORDER 1 5 20 3") == "ERR too_many_orders"
  expect client.ask("CANCEL 7; ORDER 1 5 20 3") == "OK order=51"
}

test "a board fills an order only if it's thick, wide and long enough" {
  (size, order) = each(
    ("2 6 3", "1"),
    ("6 2 3", "1"),
    ("1 1 1", "1"),
    ("3 6 3", "none"),
    ("2 7 3", "none"),
    ("2 6 4", "none"),
    ("3 3 3", "none"),
  )
  var client = Client {}
  _ = client.ask("ORDER 1 {size}")
  expect client.deliver_plank() == order
}

test "one missing cell at either end or in the middle keeps a board from filling an order" {
  var sections: List<Text> = List.filled(3, "DRAW ######/######")
  sections[each(0..3)] = "DRAW ######/#####."
  expect ask("ORDER 1 2 6 1; {sections.join("; ")}; LOAD; UNLOAD; ORDERS")
    == "ORDER 1 size=2x6x1 filled=0/1\nOK"
}

test "boards go to the largest open order, then the oldest, and then are spare" {
  var client = Client {}
  _ = client.ask("ORDER 1 1 4 3; ORDER 2 2 5 3; ORDER 1 5 2 3; ORDER 1 9 9 3")
  for order in ["2", "2", "3", "1", "none"] { expect client.deliver_plank() == order }
}
