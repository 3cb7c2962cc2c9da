// Tells the planner quickly how many boards a slice would be trimmed into. It follows the
// trimmer's rules, but on all of a column's sections at once, with a bit for each.
import ./area { Area, Side }
import ./scan { Scan }
import ./units { frame_size, Dimensions, Length, max_sections }

// For each place in the frame, the sections that have wood there.
pub type Grain { rows: List<[u64; frame_size]> }

pub fn Grain.new(log: Scan) -> Grain {
  var rows = List.filled(frame_size, [u64(0); frame_size])
  for along, section in log.sections {
    for y, edit row in rows {
      for x in 0..frame_size { row[x] |= u64(Int(section.rows[y][x])) << along }
    }
  }

  Grain { rows }
}

// For each column of a slice, the sections where it's wood through its whole thickness.
pub type Slice { columns: List<u64> }

// Each of the wood's layers as a slice of its own, from the bed up.
pub fn Grain.layers(self, wood: Area, up: Side) -> List<Slice> {
  List.filled_by(wood.height(up), level => {
    layer = wood.layers(up, level, level + 1)
    columns = List.filled_by(wood.width(up), at => {
      cell = layer.columns(up, at, at + 1)
      @rows[cell.bottom][cell.left]
    })

    Slice { columns }
  })
}

pub fn Slice.thicken(edit self, layer: Slice) {
  for at, edit column in @columns { column &= layer.columns[at] }
}

pub fn Slice.turn_over(edit self) { @columns.reverse() }

// Takes as many boards as fit, up to `most`, and returns how many that was.
pub fn Slice.trim(edit self, size: Dimensions, most: Int) -> Int {
  var boards = 0, left = 0
  while boards < most and left + size.width <= @columns.size {
    // Looking from the right finds the last column that's in the way, so as to skip past it.
    var clear = u64.max_value(), starts = clear, at = left + size.width
    while at > left and starts != 0 {
      at -= 1
      if at == left + size.width - 1 or (clear & @columns[at]) != clear {
        clear &= @columns[at]
        starts = starts_in(clear, size.length)
      }
    }

    var cut = u64(0)
    while starts != 0 and boards < most {
      cut |= (u64.max_value() >> (max_sections - size.length)) << starts.trailing_zeros()
      starts &= ~cut
      boards += 1
    }

    if cut != 0 {
      for edit column in @columns[max(left - 1, 0)..min(left + size.width + 1, @columns.size)] {
        column &= ~cut
      }
    }

    left = at + 1
  }

  boards
}

// The sections that begin a stretch of `length` which are all among these.
fn starts_in(sections: u64, length: Length) -> u64 {
  var starts = sections, covered = 1
  while covered < length and starts != 0 {
    step = min(covered, length - covered)
    starts &= starts >> step
    covered += step
  }

  starts
}
