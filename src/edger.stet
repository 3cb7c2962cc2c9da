// Takes the edges off a piece, to leave the widest board that has its whole thickness and length.
import ./area { Area, Side }
import ./piece { Board, is_clear_strip, Piece, Trimmed }
import ./scan { Scan }
import ./units { Dimensions }

// Makes the board from what's left of a piece, given the boards and the sawdust that any trimming
// has taken. Only its edges can come off, so a slab whose back tapers is all offcuts.
pub fn edge(log: Scan, area: Area, up: Side, take trimmed: List<Trimmed>, sawdust: Int) -> Piece {
  proved require piece.are_placed(trimmed, log, area, up) and sawdust >= 0

  // What trimming took was outside every strip that it left clear.
  proved require every to in 0..=area.width(up), from in 0..=to {
    if is_clear_strip(log, area, up, trimmed, from, to) {
      trimmed.sum(it => it.board.size.cells()) + sawdust <= cells_beside(log, area, up, from, to)
    }
  }

  claim result.area == area and result.trimmed == old trimmed and result.sawdust == sawdust
  claim result.has_widest_board(log, up)
  claim result.is_sound(log)

  run = widest_strip(log, area, up, trimmed)
  board = board_in(log, area, up, run)
  left_edge = area.columns(up, 0, run.from)
  right_edge = area.columns(up, run.to, area.width(up))
  taken = trimmed.sum(it => it.board.size.cells()) + sawdust
  offcuts = log.cells_in(left_edge) + log.cells_in(right_edge) - taken

  proof solid_strip_adds_up(log, area, up, run.from, run.to)
  prove every it in trimmed {
    run.from == run.to or run.to <= it.left or it.left + it.board.size.width <= run.from
  } by {
    clear_strip_is_to_one_side(it, run)
  }

  prove trimmed.map(it => it.board).sum(one => one.size.cells())
    == trimmed.sum(it => it.board.size.cells())
  Piece { area, trimmed, board, sawdust, offcuts }
}

// The wood on both sides of some columns.
pub spec fn cells_beside(log: Scan, area: Area, up: Side, from: Int, to: Int) -> Int {
  log.cells_in(area.columns(up, 0, from)) + log.cells_in(area.columns(up, to, area.width(up)))
}

// A piece is just a solid strip and the wood beside it.
pub proof fn solid_strip_adds_up(log: Scan, area: Area, up: Side, from: Int, to: Int) {
  require 0 <= from <= to <= area.width(up) and log.is_all_wood(area.columns(up, from, to))
  claim area.height(up) * (to - from) * log.sections.size + cells_beside(log, area, up, from, to)
    == log.cells_in(area)

  scan.layers_add_up(log, area, up.turned(3), 0, from, area.width(up))
  scan.layers_add_up(log, area, up.turned(3), from, to, area.width(up))
  scan.solid_wood_fills_its_box(log, area.columns(up, from, to))
}

data Run { from: Int, to: Int }

proof fn clear_strip_is_to_one_side(trimmed: Trimmed, strip: Run) {
  require strip.from <= strip.to and every at in strip.from..strip.to { not trimmed.reaches(at) }
  claim strip.from == strip.to
    or strip.to <= trimmed.left
    or trimmed.left + trimmed.board.size.width <= strip.from
}

// The most columns side by side that are wood throughout, and are clear of boards and kerfs.
fn widest_strip(log: Scan, area: Area, up: Side, trimmed: [Trimmed]) -> Run {
  claim is_clear_strip(log, area, up, trimmed, result.from, result.to)
  claim every to in 0..=area.width(up), from in 0..to {
    if is_clear_strip(log, area, up, trimmed, from, to) { to - from <= result.to - result.from }
  }

  width = area.width(up)
  solid = List.filled_by(width, at => {
    log.is_solid(area.columns(up, at, at + 1)) and not trimmed.any(it => it.reaches(at))
  })

  run = longest_run(solid)
  proof scan.solid_layers_stack(log, area, up.turned(3), run.from, run.to)
  run
}

// The board that has a strip's whole thickness and length, unless there's nothing in the strip.
fn board_in(log: Scan, area: Area, up: Side, strip: Run) -> Board? {
  proved require 0 <= strip.from <= strip.to <= area.width(up)
  proved require log.is_all_wood(area.columns(up, strip.from, strip.to))
  claim (result is none)
    == (area.height(up) == 0 or log.sections.is_empty() or strip.from == strip.to)
  claim if result is some(board) {
    board.is_sound(log)
      and board.area == area.columns(up, strip.from, strip.to)
      and board.from == 0
      and board.size.thickness == area.height(up)
      and board.size.width == strip.to - strip.from
      and board.size.length == log.sections.size
  }

  thickness = area.height(up)
  if thickness == 0 or log.length() == 0 or strip.from == strip.to { return none }
  Board {
    area: area.columns(up, strip.from, strip.to),
    size: Dimensions { thickness, width: strip.to - strip.from, length: log.length() },
  }
}

// The longest stretch that's all true, or the first of them if there's a tie.
fn longest_run(flags: [Bool]) -> Run {
  claim 0 <= result.from <= result.to <= flags.size
  claim every at in result.from..result.to { flags[at] }
  claim is_longest(result, flags, flags.size)

  var best = Run { from: 0, to: 0 }, from = 0
  for at, flag in flags {
    invariant 0 <= from <= at and (from == 0 or not flags[from - 1])
    invariant is_longest(best, flags, at)  // It's the longest so far.

    if not flag {
      from = at + 1
    } else if at + 1 - from > best.to - best.from {
      best = Run { from, to: at + 1 }
    }
  }

  best
}

// Any longer stretch of the first `count` flags has a false one.
spec fn is_longest(run: Run, flags: [Bool], count: Int) -> Bool {
  every to in 0..=min(count, flags.size), from in 0..to {
    to - from <= run.to - run.from or any at in from..to { not flags[at] }
  }
}
