// Compares the carriage with a plain model, which keeps every cell of wood and really moves it.
import ./section
import ./units { Dimensions }

data Cell { along: Int, x: Int, y: Int }

type Model { cells: List<Cell>, length: Int, clamp: Int? = none }

// What a step gave, or none if it was refused.
data Yield { sawdust: Int = 0, board: Dimensions? = none, offcuts: Int = 0 }

fn Model.settle(edit self) {
  lowest = @cells.map(cell => cell.y).min() else return
  leftmost = @cells.map(cell => cell.x).min() else return
  @cells = @cells.map(cell => Cell { ..cell, x: cell.x - leftmost, y: cell.y - lowest })
}

fn Model.turn(edit self, quarters: Int) -> Yield? {
  if @cells.is_empty() or @clamp is not none { return none }
  for _ in 0..quarters {
    @cells = @cells.map(cell => Cell { ..cell, x: cell.y, y: -cell.x })
  }

  @settle()
  Yield {}
}

fn Model.saw(edit self, blade: Int) -> Yield? {
  if blade <= try @clamp { return none }
  sawdust = @cells.count(cell => cell.y == blade)
  piece = @measure(@cells.filter(cell => cell.y > blade))
  @cells.retain(cell => cell.y < blade)
  @settle()
  Yield { ..piece, sawdust }
}

fn Model.unload(edit self) -> Yield? {
  if @cells.is_empty() or @clamp is not none { return none }
  @measure(replace(edit @cells, []))
}

// Tries every board, widest first.
fn Model.measure(self, piece: [Cell]) -> Yield {
  heights = piece.map(cell => cell.y)
  thickness = (heights.max() else return Yield {}) - (heights.min() else return Yield {}) + 1
  for width in reverse 1..=side {
    for left in 0..side {
      size = Dimensions { thickness, width, length: @length }
      inside = piece.count(cell => left <= cell.x < left + width)
      if inside == thickness * width * @length {
        return Yield { board: size, offcuts: piece.size - inside }
      }
    }
  }

  Yield { offcuts: piece.size }
}

const side = 12

type Place = Int where 0 <= it < side
type Along = Int where 0 <= it <= 2
type Jaws = Int where 2 <= it <= 5

// A box of air in one section, or in all of them.
data Hole { along: Along?, xs: (Place, Place), ys: (Place, Place) }

fn Hole.has(self, cell: Cell) -> Bool {
  (@along else cell.along) == cell.along and @xs.0 <= cell.x <= @xs.1 and @ys.0 <= cell.y <= @ys.1
}

// A cut is the usual round of steps, so that most runs get a good way into the log.
type Move =
  | cut(Quarters, Jaws, Place)
  | clamp(Jaws)
  | unclamp
  | turn(Quarters)
  | saw(Place)
  | unload

fn yield_of(piece: Piece, sawdust: Int = 0) -> Yield {
  Yield { sawdust, board: piece.board?.size, offcuts: piece.offcuts }
}

fn check_move(edit carriage: Carriage, edit model: Model, move: Move) {
  match move {
    :cut(quarters, jaws, blade) => {
      for part in [Move.unclamp, :turn(quarters), :clamp(jaws), :saw(blade)] {
        check_move(edit carriage, edit model, part)
      }
    }
    :clamp(jaws) => if model.cells.is_empty() {
      expect carriage.close_clamps(jaws) fails :empty
    } else {
      carriage.close_clamps(jaws)
      model.clamp = jaws
    }
    :unclamp => {
      carriage.open_clamps()
      model.clamp = none
    }
    :turn(quarters) => if model.turn(quarters) is none {
      expect carriage.turn(quarters) fails _
    } else {
      carriage.turn(quarters)
    }
    :saw(blade) => {
      carriage.set_blade(blade)
      if model.saw(blade) is some(expected) {
        pass = carriage.saw()
        expect yield_of(pass.piece, pass.sawdust) == expected
      } else {
        expect carriage.saw() fails _
      }
    }
    :unload => if model.unload() is some(expected) {
      expect yield_of(carriage.unload()) == expected
    } else {
      expect carriage.unload() fails _
    }
  }
}

test "the carriage matches a model that moves every cell" (
  last: Along,
  holes: [Hole],
  moves: [Move],
) {
  var model = Model { cells: [], length: last + 1 }, log = Scan()
  for along in 0..=last {
    var rows = [[false; frame_size]; frame_size]
    for y in 0..side {
      for x in 0..side {
        cell = Cell { along, x, y }
        if holes.any(hole => hole.has(cell)) { continue }
        model.cells.push(cell)
        rows[y][frame_size - side + x] = true  // The log touches two of the frame's edges.
      }
    }

    log.extend([section.Section { rows }])
  }

  var carriage = Carriage()
  carriage.load(log)
  model.settle()
  for move in moves + [Move.unclamp, :unload] {
    check_move(edit carriage, edit model, move)
    expect carriage.tally().remaining == model.cells.size
    expect carriage.height() == (model.cells.map(cell => cell.y + 1).max() else 0)
    expect carriage.width() == (model.cells.map(cell => cell.x + 1).max() else 0)
  }
}
