// A piece as it's seen from above while it's being trimmed. Every cut goes through its whole
// thickness, so it's enough to know how much wood each column has in each section.
import ./area { Area, Side }
import ./scan { Scan }
import ./section

// Some columns, over some sections. `right` and `to` are just outside it.
pub data Patch { left: Int, right: Int, from: Int, to: Int }

pub spec fn Patch.cells(self, thickness: Int) -> Int {
  thickness * (@right - @left) * (@to - @from)
}

pub type Sheet {
  pub readonly thickness: Int,
  pub readonly length: Int,
  // The cells that are left in each column and section. There are none where a cut has been.
  pub readonly columns: List<List<Int>>,
}
  claim every column in @columns {
    column.size == @length and every cells in column { cells >= 0 }
  }

pub fn Sheet.new(log: Scan, area: Area, up: Side) -> Sheet {
  claim result.thickness == area.height(up) and result.length == log.sections.size
  claim result.columns.size == area.width(up) and result.total() == log.cells_in(area)
  claim every at in 0..area.width(up), along in 0..log.sections.size {
    result.is_whole(at, along) == log.sections[along].is_all_wood(area.columns(up, at, at + 1))
  }

  var columns = List<List<Int>>()
  for at in 0..area.width(up) {
    invariant columns.size == at
    invariant every column in columns {
      column.size == log.sections.size and every cells in column { cells >= 0 }
    }

    invariant columns.sum(column => column.sum()) == log.cells_in(area.columns(up, 0, at))
    invariant every done in 0..at, along in 0..log.sections.size {
      (columns[done][along] == area.height(up))
        == log.sections[along].is_all_wood(area.columns(up, done, done + 1))
    }

    column = area.columns(up, at, at + 1)
    proof scan.layers_add_up(log, area, up.turned(3), 0, at, at + 1)
    proof scan.sections_add_up(log, column)
    prove every one in log.sections {
      one.cells_in(column) >= 0
        and (one.cells_in(column) == area.height(up)) == one.is_all_wood(column)
    } by {
      section.only_wood_counts_in_full(one, column)
    }

    columns.push(log.sections.map(one => one.cells_in(column)))
  }

  Sheet { thickness: area.height(up), length: log.length(), columns }
}

pub spec fn Sheet.total(self) -> Int { @columns.sum(column => column.sum()) }

// The column has its whole thickness in this section.
pub spec fn Sheet.is_whole(self, at: Int, along: Int) -> Bool {
  0 <= at < @columns.size and 0 <= along < @length and @columns[at][along] == @thickness
}

pub spec fn Sheet.has_room(self, left: Int, right: Int, from: Int, to: Int) -> Bool {
  0 <= left < right <= @columns.size
    and 0 <= from < to <= @length
    and every at in left..right, along in from..to { @is_whole(at, along) }
}

// Just these columns have been emptied, over just these sections.
pub spec fn Sheet.has_lost(self, before: Sheet, left: Int, right: Int, from: Int, to: Int) -> Bool {
  @thickness == before.thickness
    and @length == before.length
    and @columns.size == before.columns.size
    and every at: Int, along: Int {
      @is_whole(at, along)
        == (before.is_whole(at, along) and not (left <= at < right and from <= along < to))
    }
}

// The leftmost room for a board from column `start` on, and then the nearest to the first end.
pub fn Sheet.first_room(self, width: Int, length: Int, start: Int) -> Patch? {
  proved require width > 0 and length > 0 and start >= 0
  claim if result is some(room) {
    @has_room(room.left, room.right, room.from, room.to)
      and room.right == room.left + width
      and room.to == room.from + length
  }

  claim every left: Int, from: Int {
    if left >= start and @has_room(left, left + width, from, from + length) {
      result is some(room) and (room.left, room.from) <= (left, from)
    }
  }

  var left = start
  while left + width <= @columns.size {
    if @first_stretch(left, left + width, length) is some(from) {
      return Patch { left, right: left + width, from, to: from + length }
    }

    left += 1
  }

  none
}

// Where some columns first have their whole thickness for `length` sections on end.
fn Sheet.first_stretch(self, left: Int, right: Int, length: Int) -> Int? {
  proved require 0 <= left < right <= @columns.size and length > 0
  claim if result is some(first) { @has_room(left, right, first, first + length) }
  claim every other: Int {
    if @has_room(left, right, other, other + length) { result is some(first) and first <= other }
  }

  var from = 0
  for along in 0..@length {
    invariant 0 <= from <= along < from + length
    invariant every at in left..right, done in from..along { @is_whole(at, done) }

    if not every at in left..right { @columns[at][along] == @thickness } {
      from = along + 1
    } else if along + 1 - from == length {
      return from
    }
  }

  none
}

// Takes out a board, and the kerfs along its edges. Returns their sawdust.
pub fn Sheet.rip(edit self, board: Patch) -> Int {
  proved require @thickness > 0 and @has_room(board.left, board.right, board.from, board.to)
  claim @has_lost(old self, board.left - 1, board.right + 1, board.from, board.to)
  claim result >= 0 and @total() + board.cells(@thickness) + result == (old self).total()

  @lift(board)
  var sawdust = 0
  if board.left > 0 { sawdust += @clear(board.left - 1, board.from, board.to) }
  if board.right < @columns.size { sawdust += @clear(board.right, board.from, board.to) }
  sawdust
}

// Takes out a board, without its kerfs.
fn Sheet.lift(edit self, board: Patch) {
  proved require @thickness > 0 and @has_room(board.left, board.right, board.from, board.to)
  claim @has_lost(old self, board.left, board.right, board.from, board.to)
  claim @total() + board.cells(@thickness) == (old self).total()

  for at in board.left..board.right {
    invariant @has_lost(old self, board.left, at, board.from, board.to)
    invariant @total() + Patch { ..board, right: at }.cells(@thickness) == (old self).total()

    _ = @clear(at, board.from, board.to)
  }
}

// Empties part of a column, and returns the cells that were there.
fn Sheet.clear(edit self, at: Int, from: Int, to: Int) -> Int {
  proved require @thickness > 0 and 0 <= at < @columns.size and 0 <= from <= to <= @length
  claim @has_lost(old self, at, at + 1, from, to)
  claim result >= 0 and @total() + result == (old self).total()
  claim if every along in from..to { (old self).is_whole(at, along) } {
    result == (to - from) * @thickness
  }

  cells = @columns[at][from..to].sum()
  empty(edit @columns[at], from, to)
  cells
}

fn empty(edit column: List<Int>, from: Int, to: Int) {
  proved require 0 <= from <= to <= column.size
  claim column.size == old column.size
  claim every along in 0..column.size {
    column[along] == if from <= along < to { 0 } else { (old column)[along] }
  }

  claim column.sum() + (old column)[from..to].sum() == (old column).sum()

  for along in from..to { column[along] = 0 }
}

// The sheet has at least the wood of any columns that are whole from end to end.
pub proof fn whole_columns_are_in_total(sheet: Sheet, left: Int, right: Int) {
  require 0 <= left <= right <= sheet.columns.size
  require every at in left..right, along in 0..sheet.length { sheet.is_whole(at, along) }
  claim sheet.thickness * (right - left) * sheet.length <= sheet.total()

  full = sheet.thickness * sheet.length
  sum_bounds(sheet.columns[left..right], column => column.sum(), full, full)
}
