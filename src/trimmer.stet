// Rips and crosscuts a piece into the boards that some orders want.
import ./area { Area, Side }
import ./edger { Board, Piece, Trimmed }
import ./orders { Order }
import ./scan { Scan }
import ./sheet { Patch, Sheet }
import ./units { Dimensions }

pub const max_boards = 200  // From one piece, besides the board from what's left.

// A piece that's being trimmed.
data Work { sheet: Sheet, trimmed: List<Trimmed> = [], sawdust: Int = 0 }

// Each order in turn takes what it can, and what's left is edged like any other piece.
pub fn trim(log: Scan, area: Area, up: Side, orders: [Order]) -> Piece {
  if orders.is_empty() { return edger.edge(log, area, up) }

  var work = Work { sheet: Sheet(log, area, up) }
  for order in orders { work.serve(area, up, order) }

  run = edger.widest_strip(log, area, up, work.trimmed)
  board = edger.board_in(log, area, up, run)
  if board is not none {
    work.sheet.lift(Patch { left: run.from, right: run.to, from: 0, to: log.length() })
  }

  Piece { area, trimmed: work.trimmed, board, sawdust: work.sawdust, offcuts: work.sheet.cells() }
}

fn Work.serve(edit self, area: Area, up: Side, order: Order) {
  size = order.size.trimmed_from(@sheet.thickness) else return
  var served = @trimmed.count(it => it.order == order.id), start = 0
  while served < order.missing() and @trimmed.size < max_boards {
    patch = @sheet.first_room(size.width, size.length, start) else return
    @sawdust += @sheet.rip(patch)
    board = Board { area: area.columns(up, patch.left, patch.right), from: patch.from, size }
    @trimmed.push(Trimmed { board, left: patch.left, order: order.id })
    served += 1
    start = patch.left  // A cut makes no new room, so there's still none further left.
  }
}
