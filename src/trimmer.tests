import ./area { frame }
import ./section

// Each order is a count, a thickness, a width and a length, and they're numbered from 1.
fn trim_drawn(drawings: [Str], wanted: [(Int, Int, Int, Int)]) -> Piece {
  var log = Scan(), orders = List<Order>()
  log.extend(drawings.map(drawing => section.drawn(drawing)))
  for (count, thickness, width, length) in wanted {
    size = Dimensions { thickness, width, length }
    orders.push(Order { id: orders.size + 1, size, wanted: count })
  }

  trim(log, log.bounds(frame), :top, orders)
}

// The order, column and first section of each trimmed board.
fn places(piece: Piece) -> List<(Int, Int, Int)> {
  piece.trimmed.map(it => (it.order, it.left, it.board.from))
}

test "boards lie end to end with no kerf, and side by side with one" {
  piece = trim_drawn(["#####", "#####"], [(9, 1, 2, 1)])
  expect places(piece) == [(1, 0, 0), (1, 0, 1), (1, 3, 0), (1, 3, 1)]
  expect (piece.sawdust, piece.offcuts) == (2, 0) and piece.board is none
}

test "a kerf is only as long as its board, and only its wood is sawdust" {
  piece = trim_drawn(["##./###", "###/###"], [(1, 2, 2, 1), (1, 2, 3, 1)])
  expect places(piece) == [(1, 0, 0), (2, 0, 1)]
  expect (piece.sawdust, piece.offcuts) == (1, 0)
}

test "a board has the piece's thickness, and the least width that meets its order" {
  (thickness, sizes) = each((1, ""), (2, "2x4x1"), (3, "3x4x1"), (4, "4x2x1"), (5, "5x2x1"))
  wanted = each((1, 2, 4, 1), (1, 4, 2, 1))
  piece = trim_drawn([List.filled(thickness, "######").join("/")], [wanted])
  expect piece.trimmed.map(it => "{it.board.size}").join("") == sizes
}

test "what's left gives its widest strip that's clear of the boards and kerfs" {
  piece = trim_drawn(["#######", "#######"], [(1, 1, 2, 1)])
  expect piece.board?.size == Dimensions { thickness: 1, width: 4, length: 2 }
  expect (piece.sawdust, piece.offcuts) == (1, 3)
}

test "an order that's longer than the piece takes nothing" {
  piece = trim_drawn(["###"], [(1, 1, 1, 2)])
  expect piece.trimmed.is_empty() and piece.board?.size.cells() == 3
}
