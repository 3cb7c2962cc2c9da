// A plain model of the carriage, which keeps every cell of wood and really moves it.
import ./units { Dimensions }

// A cell's mark stays with it as it moves, so that a board can be traced back.
pub data Cell { along: Int, x: Int, y: Int, mark: (Int, Int)? = none }

pub data Model { cells: List<Cell>, length: Int, clamp: Int? = none, last_board: List<Cell> = [] }

// What a step gave, or none if it was refused. A pass has the sawdust from each section.
pub data Yield { sawdust: List<Int> = [], board: Dimensions? = none, offcuts: Int = 0 }

pub fn Model.height(self) -> Int { @cells.map(cell => cell.y + 1).max() else 0 }
pub fn Model.width(self) -> Int { @cells.map(cell => cell.x + 1).max() else 0 }

// Marks each cell with the place where it is now.
pub fn Model.mark(edit self) {
  for edit cell in @cells { cell.mark = (cell.x, cell.y) }
}

pub fn Model.settle(edit self) {
  lowest = @cells.map(cell => cell.y).min() else return
  leftmost = @cells.map(cell => cell.x).min() else return
  @cells = @cells.map(cell => Cell { ..cell, x: cell.x - leftmost, y: cell.y - lowest })
}

pub fn Model.turn(edit self, quarters: Int) -> Yield? {
  if @cells.is_empty() or @clamp is not none { return none }
  for _ in 0..quarters {
    @cells = @cells.map(cell => Cell { ..cell, x: cell.y, y: -cell.x })
  }

  @settle()
  Yield {}
}

pub fn Model.saw(edit self, blade: Int) -> Yield? {
  if blade <= try @clamp { return none }
  sawdust =
    List.filled_by(@length, along => @cells.count(cell => cell.along == along and cell.y == blade))
  piece = @measure(@cells.filter(cell => cell.y > blade))
  @cells.retain(cell => cell.y < blade)
  @settle()
  Yield { ..piece, sawdust }
}

pub fn Model.unload(edit self) -> Yield? {
  if @cells.is_empty() or @clamp is not none { return none }
  @measure(replace(edit @cells, []))
}

// Tries every board, widest first.
fn Model.measure(edit self, piece: [Cell]) -> Yield {
  heights = piece.map(cell => cell.y)
  thickness = (heights.max() else return Yield {}) - (heights.min() else return Yield {}) + 1
  var columns = List.filled(piece.map(cell => cell.x + 1).max() else 0, 0)
  for cell in piece { columns[cell.x] += 1 }

  for width in reverse 1..=columns.size {
    for left in 0..=columns.size - width {
      size = Dimensions { thickness, width, length: @length }
      inside = columns[left..left + width].sum()
      if inside == thickness * width * @length {
        @last_board = piece.filter(cell => left <= cell.x < left + width)
        return Yield { board: size, offcuts: piece.size - inside }
      }
    }
  }

  Yield { offcuts: piece.size }
}
