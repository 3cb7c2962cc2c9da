// A plain model of the carriage, which keeps every cell of wood and really moves it.
import ./units { Dimensions }

// A cell's mark stays with it as it moves, so that a board can be traced back.
pub data Cell { along: Int, x: Int, y: Int, mark: (Int, Int)? = none }

// `last_boards` has the cells of each board from the last piece.
pub data Model {
  cells: List<Cell>,
  length: Int,
  clamp: Int? = none,
  last_boards: List<List<Cell>> = [],
}

// An order that a piece is to be trimmed for.
pub data Want { id: Int, size: Dimensions, missing: Int }

// A trimmed board. Sections and columns are counted from 0.
pub data Taken { size: Dimensions, order: Int, along: Int, x: Int }

// What a step gave, or none if it was refused. A pass has the sawdust from each section.
pub data Yield {
  sawdust: List<Int> = [],
  trimmed: List<Taken> = [],
  trimming_dust: Int = 0,
  board: Dimensions? = none,
  offcuts: Int = 0,
}

pub fn Model.height(self) -> Int { @cells.map(cell => cell.y + 1).max() else 0 }
pub fn Model.width(self) -> Int { @cells.map(cell => cell.x + 1).max() else 0 }

// Marks each cell with the place where it is now.
pub fn Model.mark(edit self) {
  for edit cell in @cells { cell.mark = (cell.x, cell.y) }
}

pub fn Model.settle(edit self) {
  lowest = @cells.map(cell => cell.y).min() else return
  leftmost = @cells.map(cell => cell.x).min() else return
  @cells = @cells.map(cell => Cell { ..cell, x: cell.x - leftmost, y: cell.y - lowest })
}

pub fn Model.turn(edit self, quarters: Int) -> Yield? {
  if @cells.is_empty() or @clamp is not none { return none }
  for _ in 0..quarters {
    @cells = @cells.map(cell => Cell { ..cell, x: cell.y, y: -cell.x })
  }

  @settle()
  Yield {}
}

pub fn Model.saw(edit self, blade: Int, wants: [Want] = []) -> Yield? {
  if blade <= try @clamp { return none }
  sawdust =
    List.filled_by(@length, along => @cells.count(cell => cell.along == along and cell.y == blade))
  piece = @measure(@cells.filter(cell => cell.y > blade), wants)
  @cells.retain(cell => cell.y < blade)
  @settle()
  Yield { ..piece, sawdust }
}

pub fn Model.unload(edit self, wants: [Want] = []) -> Yield? {
  if @cells.is_empty() or @clamp is not none { return none }
  @measure(replace(edit @cells, []), wants)
}

// Takes each wanted board out of a piece, cell by cell, and then the widest that's left.
fn Model.measure(edit self, take piece: List<Cell>, wants: [Want]) -> Yield {
  @last_boards = []
  heights = piece.map(cell => cell.y)
  thickness = (heights.max() else return Yield {}) - (heights.min() else return Yield {}) + 1
  span = piece.map(cell => cell.x + 1).max() else 0

  var rest = piece, given = Yield {}
  for want in wants {
    width = least_width(thickness, want.size) else continue
    size = Dimensions { thickness, width, length: want.size.length }
    for _ in 0..want.missing {
      if given.trimmed.size == 200 { break }
      (x, along) = @first_place(rest, span, size) else break
      @last_boards.push(take_out(edit rest, x, width, along, size.length))
      given.trimming_dust += take_out(edit rest, x - 1, width + 2, along, size.length).size
      given.trimmed.push(Taken { size, order: want.id, along, x })
    }
  }

  for width in reverse 1..=span {
    size = Dimensions { thickness, width, length: @length }
    (x, _) = @first_place(rest, span, size) else continue
    @last_boards.push(take_out(edit rest, x, width, 0, @length))
    given.board = size
    break
  }

  Yield { ..given, offcuts: rest.size }
}

fn least_width(thickness: Int, wanted: Dimensions) -> Int? {
  for width in 1..=180 {
    is_flat = thickness >= wanted.thickness and width >= wanted.width
    is_on_edge = thickness >= wanted.width and width >= wanted.thickness
    if is_flat or is_on_edge { return width }
  }

  none
}

// Tries every column, and every section in it, for a place that has all of a board's cells.
fn Model.first_place(self, cells: [Cell], span: Int, size: Dimensions) -> (Int, Int)? {
  var counts = List.filled(@length, List.filled(span, 0))
  for cell in cells { counts[cell.along][cell.x] += 1 }

  for x in 0..=span - size.width {
    for along in 0..=@length - size.length {
      inside = counts[along..along + size.length].sum(row => row[x..x + size.width].sum())
      if inside == size.thickness * size.width * size.length { return (x, along) }
    }
  }

  none
}

fn take_out(edit cells: List<Cell>, x: Int, width: Int, along: Int, length: Int) -> List<Cell> {
  var taken = List<Cell>(), kept = List<Cell>()
  for cell in cells {
    is_inside = x <= cell.x < x + width and along <= cell.along < along + length
    if is_inside { taken.push(cell) } else { kept.push(cell) }
  }

  cells = kept
  taken
}
