// A piece as it's seen from above while it's being trimmed. Every cut goes through its whole
// thickness, so it's enough to know how much wood each column has in each section.
import ./area { Area, Side }
import ./scan { Scan }

// Some columns, over some sections. `right` and `to` are just outside it.
pub data Patch { left: Int, right: Int, from: Int, to: Int }

pub type Sheet {
  pub readonly thickness: Int,
  pub readonly length: Int,
  // The cells that are left in each column and section. There are none where a cut has been.
  pub readonly columns: List<List<Int>>,
}

pub fn Sheet.new(log: Scan, area: Area, up: Side) -> Sheet {
  var columns = List<List<Int>>()
  for at in 0..area.width(up) {
    column = area.columns(up, at, at + 1)
    columns.push(log.sections.map(section => section.cells_in(column)))
  }

  Sheet { thickness: area.height(up), length: log.length(), columns }
}

pub fn Sheet.cells(self) -> Int { @columns.sum(column => column.sum()) }

// The leftmost room for a board from column `start` on, and then the nearest to the first end.
pub fn Sheet.first_room(self, width: Int, length: Int, start: Int) -> Patch? {
  var left = start
  while left + width <= @columns.size {
    if @first_stretch(left, left + width, length) is some(from) {
      return Patch { left, right: left + width, from, to: from + length }
    }

    left += 1
  }

  none
}

// Where some columns first have their whole thickness for `length` sections on end.
fn Sheet.first_stretch(self, left: Int, right: Int, length: Int) -> Int? {
  var from = 0
  for section in 0..@length {
    if not every at in left..right { @columns[at][section] == @thickness } {
      from = section + 1
    } else if section + 1 - from == length {
      return from
    }
  }

  none
}

// Takes out a board, and the kerfs along its edges. Returns their sawdust.
pub fn Sheet.rip(edit self, board: Patch) -> Int {
  @lift(board)
  var sawdust = 0
  if board.left > 0 {
    sawdust += clear(edit @columns[board.left - 1], board.from, board.to)
  }

  if board.right < @columns.size {
    sawdust += clear(edit @columns[board.right], board.from, board.to)
  }

  sawdust
}

// Takes out a board that has no kerfs.
pub fn Sheet.lift(edit self, board: Patch) {
  for at in board.left..board.right { _ = clear(edit @columns[at], board.from, board.to) }
}

// Returns the cells that were there.
fn clear(edit column: List<Int>, from: Int, to: Int) -> Int {
  var cells = 0
  for section in from..to { cells += replace(edit column[section], 0) }
  cells
}
