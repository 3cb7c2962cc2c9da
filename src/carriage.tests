// Compares the carriage with a plain model, which keeps every cell of wood and really moves it.
import ./model { Cell, Model, Yield }
import ./section

const side = 12

type Place = Int where 0 <= it < side
type Along = Int where 0 <= it <= 2
type Jaws = Int where 2 <= it <= 5

// A box of air in one section, or in all of them.
data Hole { along: Along?, xs: (Place, Place), ys: (Place, Place) }

fn Hole.has(self, cell: Cell) -> Bool {
  (@along else cell.along) == cell.along and @xs.0 <= cell.x <= @xs.1 and @ys.0 <= cell.y <= @ys.1
}

// A cut is the usual round of steps, so that most runs get a good way into the log.
type Move =
  | cut(Quarters, Jaws, Place)
  | clamp(Jaws)
  | unclamp
  | turn(Quarters)
  | saw(Place)
  | unload

fn yield_of(piece: Piece, sawdust: [Int] = []) -> Yield {
  Yield { sawdust, board: piece.board?.size, offcuts: piece.offcuts }
}

fn check_move(edit carriage: Carriage, edit model: Model, move: Move) {
  match move {
    :cut(quarters, jaws, blade) => {
      for part in [Move.unclamp, :turn(quarters), :clamp(jaws), :saw(blade)] {
        check_move(edit carriage, edit model, part)
      }
    }
    :clamp(jaws) => if model.cells.is_empty() {
      expect carriage.close_clamps(jaws) fails :empty
    } else {
      carriage.close_clamps(jaws)
      model.clamp = jaws
    }
    :unclamp => {
      carriage.open_clamps()
      model.clamp = none
    }
    :turn(quarters) => if model.turn(quarters) is none {
      expect carriage.turn(quarters) fails _
    } else {
      carriage.turn(quarters)
    }
    :saw(blade) => {
      carriage.set_blade(blade)
      if model.saw(blade) is some(expected) {
        pass = carriage.saw()
        in_kerf = carriage.log.sections.map(section => section.cells_in(pass.kerf))
        expect yield_of(pass.piece, in_kerf) == expected
        expect pass.sawdust == expected.sawdust.sum()
      } else {
        expect carriage.saw() fails _
      }
    }
    :unload => if model.unload() is some(expected) {
      expect yield_of(carriage.unload()) == expected
    } else {
      expect carriage.unload() fails _
    }
  }
}

test "the carriage matches a model that moves every cell" (
  last: Along,
  holes: [Hole],
  moves: [Move],
) {
  var model = Model { cells: [], length: last + 1 }, log = Scan()
  for along in 0..=last {
    var rows = [[false; frame_size]; frame_size]
    for y in 0..side {
      for x in 0..side {
        cell = Cell { along, x, y }
        if holes.any(hole => hole.has(cell)) { continue }
        model.cells.push(cell)
        rows[y][frame_size - side + x] = true  // The log touches two of the frame's edges.
      }
    }

    log.extend([section.Section { rows }])
  }

  var carriage = Carriage()
  carriage.load(log)
  model.settle()
  for move in moves + [Move.unclamp, :unload] {
    check_move(edit carriage, edit model, move)
    expect carriage.tally().remaining == model.cells.size
    expect carriage.height() == model.height()
    expect carriage.width() == model.width()
  }
}
