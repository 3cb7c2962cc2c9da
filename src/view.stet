// Draws the wood as it lies on the bed, seen from the end that was scanned first.
import ./area { Area }
import ./carriage { Carriage }
import ./piece { Board }
import ./refusal { Refusal }
import ./scan { Scan }

// The whole log at once, where '#' is wood from end to end, and '+' is wood in only some sections.
pub fn whole_log(carriage: Carriage) -> Text {
  draw(carriage, cell => wood_symbol(carriage.log, cell))
}

// Sections are numbered from 1.
pub fn one_section(carriage: Carriage, number: Int) -> Text {
  if carriage.is_empty() { fail Refusal.empty }
  section = carriage.log.sections.get(number - 1) else fail Refusal.no_such_section
  draw(carriage, cell => if section.cells_in(cell) > 0 { '#' } else { '.' })
}

// The whole log, with each board that's planned for an order drawn in that order's last digit.
// Where boards lie end to end, the one that's nearest the first end is seen.
pub fn pattern(carriage: Carriage, boards: [(Board, Int)]) -> Text {
  var seen = Map<(Int, Int), Int>()
  for (board, order) in boards.sorted_by(((board, _)) => -board.from) {
    for y in board.area.bottom..board.area.top {
      for x in board.area.left..board.area.right { seen[(x, y)] = order }
    }
  }

  draw(carriage, cell => {
    order = seen.get((cell.left, cell.bottom)) else return wood_symbol(carriage.log, cell)
    Char(u8(Int('0') + order % 10))
  })
}

fn wood_symbol(log: Scan, cell: Area) -> Char {
  if log.is_solid(cell) { '#' } else if log.cells_in(cell) > 0 { '+' } else { '.' }
}

// Each row is labeled with the blade height that would turn it into sawdust.
fn draw(carriage: Carriage, symbol: fn(Area) -> Char) -> Text {
  if carriage.is_empty() { fail Refusal.empty }

  var lines = ""
  for level in reverse 0..carriage.height() {
    layer = carriage.wood.layers(carriage.up, level, level + 1)
    jaw = if carriage.clamp is some(tips) and level < tips { "|" } else { " " }
    lines.add("ROW {"{level}".pad_start(3)} {jaw}")
    for at in 0..carriage.width() {
      lines.push_char(symbol(layer.columns(carriage.up, at, at + 1)))
    }

    if jaw == "|" { lines.add(jaw) }
    if level == carriage.blade { lines.add(" <- blade") }
    lines.add("\n")
  }

  lines
}
