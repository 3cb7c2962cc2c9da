// Takes the edges off a piece, to leave the widest board that has its whole thickness and length.
import ./area { Area, Side }
import ./piece { Board, is_clear_strip, Piece, Trimmed }
import ./scan { Scan }
import ./units { Dimensions }

// A board keeps its piece's whole thickness and length, since only the edges can be trimmed. So a
// slab whose back tapers is all offcuts.
pub fn edge(log: Scan, area: Area, up: Side) -> Piece {
  claim result.area == area and result.trimmed.is_empty() and result.sawdust == 0
  claim result.has_widest_board(log, up)
  claim result.is_sound(log)

  width = area.width(up)
  run = widest_strip(log, area, up, [])
  board = board_in(log, area, up, run)
    else return Piece { area, board: none, offcuts: log.cells_in(area) }

  proof scan.layers_add_up(log, area, up.turned(3), 0, run.from, width)
  proof scan.layers_add_up(log, area, up.turned(3), run.from, run.to, width)
  proof scan.solid_wood_fills_its_box(log, board.area)
  prove log.cells_in(board.area) == board.size.cells()
  left_edge = area.columns(up, 0, run.from)
  right_edge = area.columns(up, run.to, width)
  Piece { area, board, offcuts: log.cells_in(left_edge) + log.cells_in(right_edge) }
}

pub data Run { from: Int, to: Int }

// The most columns side by side that are wood throughout, and are clear of boards and kerfs.
pub fn widest_strip(log: Scan, area: Area, up: Side, trimmed: [Trimmed]) -> Run {
  claim is_clear_strip(log, area, up, trimmed, result.from, result.to)
  claim every to in 0..=area.width(up), from in 0..to {
    if is_clear_strip(log, area, up, trimmed, from, to) { to - from <= result.to - result.from }
  }

  width = area.width(up)
  solid = List.filled_by(width, at => {
    log.is_solid(area.columns(up, at, at + 1)) and not trimmed.any(it => it.reaches(at))
  })

  run = longest_run(solid)
  proof scan.solid_layers_stack(log, area, up.turned(3), run.from, run.to)
  run
}

// The board that has a strip's whole thickness and length, unless there's nothing in the strip.
pub fn board_in(log: Scan, area: Area, up: Side, strip: Run) -> Board? {
  proved require 0 <= strip.from <= strip.to <= area.width(up)
  proved require log.is_all_wood(area.columns(up, strip.from, strip.to))
  claim (result is none)
    == (area.height(up) == 0 or log.sections.is_empty() or strip.from == strip.to)
  claim if result is some(board) {
    board.is_sound(log)
      and board.area == area.columns(up, strip.from, strip.to)
      and board.from == 0
      and board.size.thickness == area.height(up)
      and board.size.width == strip.to - strip.from
      and board.size.length == log.sections.size
  }

  thickness = area.height(up)
  if thickness == 0 or log.length() == 0 or strip.from == strip.to { return none }
  Board {
    area: area.columns(up, strip.from, strip.to),
    size: Dimensions { thickness, width: strip.to - strip.from, length: log.length() },
  }
}

// The longest stretch that's all true, or the first of them if there's a tie.
fn longest_run(flags: [Bool]) -> Run {
  claim 0 <= result.from <= result.to <= flags.size
  claim every at in result.from..result.to { flags[at] }
  claim is_longest(result, flags, flags.size)

  var best = Run { from: 0, to: 0 }, from = 0
  for at, flag in flags {
    invariant 0 <= from <= at and (from == 0 or not flags[from - 1])
    invariant is_longest(best, flags, at)  // It's the longest so far.

    if not flag {
      from = at + 1
    } else if at + 1 - from > best.to - best.from {
      best = Run { from, to: at + 1 }
    }
  }

  best
}

// Any longer stretch of the first `count` flags has a false one.
spec fn is_longest(run: Run, flags: [Bool], count: Int) -> Bool {
  every to in 0..=min(count, flags.size), from in 0..to {
    to - from <= run.to - run.from or any at in from..to { not flags[at] }
  }
}
