// The wood that leaves the carriage in one go, and the boards that it gives.
import ./area { Area, Side }
import ./scan { Scan }
import ./units { Dimensions }

// `from` is the board's first section, counted from 0.
pub data Board { area: Area, from: Int = 0, size: Dimensions }

// A board that was cut to size for an order, with that order's number and size. `left` is its first
// column in the piece.
pub data Trimmed { board: Board, left: Int, order: Int, ordered: Dimensions }

// The wood that came off the carriage in one go. `board` is from what any trimming left, and
// `sawdust` is from the trimming's kerfs.
pub data Piece {
  area: Area,
  trimmed: List<Trimmed> = [],
  board: Board?,
  sawdust: Int = 0,
  offcuts: Int,
}

pub fn Piece.board_cells(self) -> Int {
  claim result == @all_boards().sum(board => board.size.cells())

  untrimmed = if @board is some(board) { board.size.cells() } else { 0 }
  @trimmed.map(it => it.board).sum(board => board.size.cells()) + untrimmed
}

// All of the piece's boards, in the sequence that they were taken.
pub spec fn Piece.all_boards(self) -> [Board] {
  trimmed = @trimmed.map(it => it.board)
  if @board is some(board) { trimmed + [board] } else { trimmed }
}

// Whether the board or one of its kerfs is in this column of the piece.
pub fn Trimmed.reaches(self, column: Int) -> Bool {
  @left - 1 <= column <= @left + @board.size.width
}

// The board is really there: its area has its size, and is all wood in each of its sections.
pub spec fn Board.is_sound(self, log: Scan) -> Bool {
  sides = (@area.top - @area.bottom, @area.right - @area.left)
  (sides == (@size.thickness, @size.width) or sides == (@size.width, @size.thickness))
    and 0 <= @from <= log.sections.size - @size.length
    and every along in @from..@from + @size.length { log.sections[along].is_all_wood(@area) }
}

// The two share no cell, since they lie side by side or end to end.
pub spec fn Board.is_apart_from(self, other: Board) -> Bool {
  @area.is_apart_from(other.area)
    or @from + @size.length <= other.from
    or other.from + other.size.length <= @from
}

// Each trimmed board is really there, in the columns where it says that it is, and no two share a
// cell.
pub spec fn are_placed(trimmed: [Trimmed], log: Scan, area: Area, up: Side) -> Bool {
  (every it in trimmed {
    it.board.is_sound(log)
      and 0 <= it.left <= area.width(up) - it.board.size.width
      and it.board.area == area.columns(up, it.left, it.left + it.board.size.width)
  }) and every i in 0..trimmed.size, j in 0..i { trimmed[i].board.is_apart_from(trimmed[j].board) }
}

// Its boards are really there and share no cell, and each of its cells is counted just once.
pub spec fn Piece.is_sound(self, log: Scan) -> Bool {
  boards = @all_boards()
  (every board in boards { board.is_sound(log) and @area.contains(board.area) })
    and (every i in 0..boards.size, j in 0..i { boards[i].is_apart_from(boards[j]) })
    and @sawdust >= 0
    and @offcuts >= 0
    and boards.sum(board => board.size.cells()) + @sawdust + @offcuts == log.cells_in(@area)
}

// The untrimmed board is as long as the log. Every strip of the piece that's wood throughout, and
// clear of trimmed boards and kerfs, is matched by that board, which is as thick and as wide or
// wider.
pub spec fn Piece.has_widest_board(self, log: Scan, up: Side) -> Bool {
  if @board is some(board) and board.size.length != log.sections.size { return false }
  if @area.height(up) == 0 or log.sections.is_empty() { return true }
  every to in 0..=@area.width(up), from in 0..to {
    if is_clear_strip(log, @area, up, @trimmed, from, to) {
      @board is some(board)
        and board.size.thickness == @area.height(up)
        and board.size.width >= to - from
    }
  }
}

// These columns are wood throughout, and no trimmed board or kerf reaches them.
pub spec fn is_clear_strip(
  log: Scan,
  area: Area,
  up: Side,
  trimmed: [Trimmed],
  from: Int,
  to: Int,
) -> Bool {
  0 <= from <= to <= area.width(up)
    and log.is_all_wood(area.columns(up, from, to))
    and every at in from..to, it in trimmed { not it.reaches(at) }
}
