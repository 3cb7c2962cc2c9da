// Rips and crosscuts a piece into the boards that some orders want.
import ./area { Area, Side }
import ./edger
import ./orders { Order }
import ./piece { are_placed, Board, is_clear_strip, Piece, Trimmed }
import ./scan { Scan }
import ./section
import ./sheet { Patch, Sheet }
import ./units { Dimensions }

// From one piece, besides the board from what's left. The claims that other modules rely on write
// the figure out, here and in mill.stet, so that a slip in this constant would be caught.
pub const max_boards = 200

// A piece that's being trimmed.
data Work { sheet: Sheet, trimmed: List<Trimmed> = [], sawdust: Int = 0 }

// Each order in turn takes what it can, and what's left is edged like any other piece.
pub fn trim(log: Scan, area: Area, up: Side, orders: [Order]) -> Piece {
  // **Each board is all wood, and no cell is counted twice.**
  claim result.area == area and result.is_sound(log)
  claim result.has_widest_board(log, up)
  claim is_trimmed_for(result, log, up, orders)

  // This gives the same piece, but spares the planner's many drafts from laying out a sheet.
  if orders.is_empty() { return edger.edge(log, area, up, [], 0) }

  var work = Work { sheet: Sheet(log, area, up) }
  for at, order in orders {
    // The sheet has just the wood that's left, and each board so far is for one of the orders.
    invariant work.is_sound(log, area, up) and is_for(work.trimmed, orders)

    // Later orders only take wood away, so they make no room for an earlier one.
    invariant every done in orders[..at] { work.has_served(done) }

    work.serve(log, area, up, order)
  }

  spec served = work
  prove every to in 0..=area.width(up), from in 0..=to {
    if is_clear_strip(log, area, up, work.trimmed, from, to) {
      work.trimmed.sum(it => it.board.size.cells()) + work.sawdust
        <= edger.cells_beside(log, area, up, from, to)
    }
  } by {
    edger.solid_strip_adds_up(log, area, up, from, to)
    sheet.whole_columns_are_in_total(work.sheet, from, to)
  }

  piece = edger.edge(log, area, up, take work.trimmed, work.sawdust)
  prove every order in orders { leaves_no_room(piece, log, up, order) } by {
    no_wider_board_fits(served, piece, log, up, order)
  }

  piece
}

fn Work.serve(edit self, log: Scan, area: Area, up: Side, order: Order) {
  proved require @is_sound(log, area, up)
  claim @is_sound(log, area, up) and @has_served(order) and @follows(old self, order)

  size = order.size.trimmed_from(@sheet.thickness) else return
  var served = @trimmed.count(it => it.order == order.id), start = 0
  while served < order.missing() and @trimmed.size < max_boards {
    invariant @is_sound(log, area, up) and @follows(old self, order)
    invariant served == boards_for(@trimmed, order.id)
    invariant start >= 0 and every left in 0..start, from: Int {
      not @sheet.has_room(left, left + size.width, from, from + size.length)
    }

    patch = @sheet.first_room(size.width, size.length, start) else return
    @cut_out(log, area, up, patch, size, order)
    served += 1
    start = patch.left  // A cut makes no new room, so there's still none further left.
  }
}

fn Work.cut_out(
  edit self,
  log: Scan,
  area: Area,
  up: Side,
  patch: Patch,
  size: Dimensions,
  order: Order,
) {
  proved require @is_sound(log, area, up) and @trimmed.size < max_boards
  proved require @sheet.has_room(patch.left, patch.right, patch.from, patch.to)
  proved require size.thickness == @sheet.thickness
    and size.width == patch.right - patch.left
    and size.length == patch.to - patch.from
  claim @is_sound(log, area, up)
  claim @sheet.has_lost(old @sheet, patch.left - 1, patch.right + 1, patch.from, patch.to)
  claim @trimmed.size == old @trimmed.size + 1
    and @trimmed == old @trimmed + [@trimmed[old @trimmed.size]]
  claim @trimmed[old @trimmed.size].order == order.id
    and @trimmed[old @trimmed.size].board.size == size

  board = Board { area: area.columns(up, patch.left, patch.right), from: patch.from, size }
  prove every along in patch.from..patch.to, at in patch.left..patch.right {
    @sheet.is_whole(at, along)
  }

  prove every along in patch.from..patch.to { log.sections[along].is_all_wood(board.area) } by {
    section.whole_columns_join(log.sections[along], area, up, patch.left, patch.right)
  }

  prove every it in @trimmed {
    if it.board.from < patch.to
        and patch.from < it.board.from + it.board.size.length
        and it.left < patch.right
        and patch.left < it.left + it.board.size.width {
      not @sheet.is_whole(max(it.left, patch.left), max(it.board.from, patch.from))
    }
  }

  prove every it in @trimmed { board.is_apart_from(it.board) }

  @sawdust += @sheet.rip(patch)
  @trimmed.push(Trimmed { board, left: patch.left, order: order.id, ordered: order.size })
}

// ## What trimming guarantees

// **Each board meets its order, and there's no room left for one that's still needed.**
pub spec fn is_trimmed_for(piece: Piece, log: Scan, up: Side, orders: [Order]) -> Bool {
  is_for(piece.trimmed, orders)
    and piece.trimmed.size <= 200
    and (piece.sawdust == 0 or not piece.trimmed.is_empty())
    and every order in orders { leaves_no_room(piece, log, up, order) }
}

pub spec fn boards_for(trimmed: [Trimmed], id: Int) -> Int { trimmed.count(it => it.order == id) }

// Each board meets one of these orders and is for it, and none gets more than it's missing.
pub spec fn is_for(trimmed: [Trimmed], orders: [Order]) -> Bool {
  (every it in trimmed {
    any order in orders { order.id == it.order and it.board.size.meets(order.size) }
  })
    and every id: Int {
      boards_for(trimmed, id) == 0 or any order in orders {
        order.id == id and boards_for(trimmed, id) <= order.wanted - order.filled
      }
    }
}

// Unless the piece has given its 200 or the order is filled, no board that would meet the order
// fits anywhere in the piece.
pub spec fn leaves_no_room(piece: Piece, log: Scan, up: Side, order: Order) -> Bool {
  if piece.trimmed.size == 200 { return true }
  if boards_for(piece.trimmed, order.id) >= order.wanted - order.filled { return true }
  every size: Dimensions, left: Int, from: Int {
    if size.thickness == piece.area.height(up) and size.meets(order.size) {
      any at in left..left + size.width, along in from..from + size.length {
        not is_free(log, piece.area, up, piece.trimmed, at, along)
      }
    }
  }
}

// In this section, the column is wood through its whole thickness, and has no board or kerf.
spec fn is_free(log: Scan, area: Area, up: Side, trimmed: [Trimmed], at: Int, along: Int) -> Bool {
  0 <= at < area.width(up)
    and 0 <= along < log.sections.size
    and log.sections[along].is_all_wood(area.columns(up, at, at + 1))
    and every it in trimmed {
      not (it.reaches(at) and it.board.from <= along < it.board.from + it.board.size.length)
    }
}

// The sheet has just the wood that the boards and their kerfs have left.
spec fn Work.is_sound(self, log: Scan, area: Area, up: Side) -> Bool {
  @sheet.thickness == area.height(up)
    and @sheet.length == log.sections.size
    and @sheet.columns.size == area.width(up)
    and (every at: Int, along: Int {
      @sheet.is_whole(at, along) == is_free(log, area, up, @trimmed, at, along)
    })
    and are_placed(@trimmed, log, area, up)
    and @trimmed.size <= max_boards
    and @sawdust >= 0
    and (@sawdust == 0 or not @trimmed.is_empty())
    and @trimmed.sum(it => it.board.size.cells()) + @sawdust + @sheet.total() == log.cells_in(area)
}

spec fn Work.has_served(self, order: Order) -> Bool {
  size = order.size.trimmed_from(@sheet.thickness) else return true
  @trimmed.size == max_boards
    or boards_for(@trimmed, order.id) >= order.wanted - order.filled
    or every left: Int, from: Int {
      not @sheet.has_room(left, left + size.width, from, from + size.length)
    }
}

// All that has happened since `before` is that this order took some boards that it was missing.
spec fn Work.follows(self, before: Work, order: Order) -> Bool {
  @trimmed.size >= before.trimmed.size
    and (every at: Int, along: Int {
      if @sheet.is_whole(at, along) { before.sheet.is_whole(at, along) }
    })
    and (every i, it in @trimmed {
      if i < before.trimmed.size {
        it == before.trimmed[i]
      } else {
        it.order == order.id and it.board.size.meets(order.size)
      }
    })
    and every id: Int {
      boards_for(@trimmed, id) == boards_for(before.trimmed, id)
        or (id == order.id
          and boards_for(before.trimmed, id)
            < boards_for(@trimmed, id)
            <= order.wanted - order.filled)
    }
}

// Where the least board that meets an order doesn't fit, no larger one does.
proof fn no_wider_board_fits(work: Work, piece: Piece, log: Scan, up: Side, order: Order) {
  require work.is_sound(log, piece.area, up)
    and work.has_served(order)
    and piece.trimmed == work.trimmed
  claim leaves_no_room(piece, log, up, order)

  if work.trimmed.size != max_boards
      and boards_for(work.trimmed, order.id) < order.wanted - order.filled {
    if order.size.trimmed_from(work.sheet.thickness) is some(least) {
      prove every left: Int, from: Int {
        any at in left..left + least.width, along in from..from + least.length {
          not work.sheet.is_whole(at, along)
        }
      }
    }
  }
}
