// One cross section of a log, and the ways that a console can describe it.
import ./area { Area, Side }
import ./refusal { Refusal }
import ./units { frame_size, Length, Span }

// The rows run from the bottom up, and a cell is true where there's wood.
pub data Section { rows: [[Bool; frame_size]; frame_size] }

// How far a section's center is to the right of the frame's, and above it.
pub data Offset { x: Shift = 0, y: Shift = 0 }
pub type Shift = Int where -frame_size <= it <= frame_size

pub fn Section.cells(self) -> Int { @rows.sum(row => row.count(is_wood => is_wood)) }

pub fn Section.cells_in(self, area: Area) -> Int {
  @rows[area.bottom..area.top].sum(row => row[area.left..area.right].count(is_wood => is_wood))
}

pub spec fn Section.is_all_wood(self, area: Area) -> Bool {
  every y in area.bottom..area.top, x in area.left..area.right { @rows[y][x] }
}

// An area has as many cells of wood as it has places just if they're all wood.
pub proof fn only_wood_counts_in_full(section: Section, area: Area) {
  claim 0 <= section.cells_in(area) <= (area.top - area.bottom) * (area.right - area.left)
  claim section.is_all_wood(area)
    == (section.cells_in(area) == (area.top - area.bottom) * (area.right - area.left))
  decreases area.top

  if area.bottom < area.top {
    y = area.top - 1
    only_wood_counts_in_full(section, Area { ..area, top: y })
  }
}

pub proof fn whole_columns_join(section: Section, area: Area, up: Side, from: Int, to: Int) {
  require 0 <= from <= to <= area.width(up)
  require every at in from..to { section.is_all_wood(area.columns(up, at, at + 1)) }
  claim section.is_all_wood(area.columns(up, from, to))

  if from < to { whole_columns_join(section, area, up, from, to - 1) }
}

spec fn Section.covers(self, other: Section) -> Bool {
  every y in 0..frame_size, x in 0..frame_size { @rows[y][x] or not other.rows[y][x] }
}

// A cell is wood if its center is inside the ellipse.
pub fn oval(width: Span, height: Span, offset: Offset = Offset {}) -> Section {
  place(width, height, offset, (x, y) => {
    across = (2 * x + 1 - width) * height
    upward = (2 * y + 1 - height) * width
    across * across + upward * upward <= (width * height).pow(2)
  })
}

// Reads rows of '#' for wood and '.' for air, from the top down, with '/' between them.
pub fn drawn(drawing: Str, offset: Offset = Offset {}) -> Section {
  rows = drawing.split('/').list()
  width = Span.of(rows[0].size) else fail Refusal.drawing
  height = Span.of(rows.size) else fail Refusal.drawing
  is_well_formed = rows.all(row => row.size == width and row.bytes.all(c => c is '#' | '.'))
  if not is_well_formed or not drawing.has('#') { fail Refusal.drawing }

  place(width, height, offset, (x, y) => rows[height - 1 - y][x] == '#')
}

// Sections of a round log, whose diameter changes evenly from one end to the other.
pub fn taper(first: Span, last: Span, count: Length) -> List<Section> {
  claim succeeds and result.size == count

  // **The log is straight:** all of a section's wood runs on to the thicker end.
  claim succeeds and every far in 0..count, near in 0..far {
    if first > last { result[near].covers(result[far]) } else { result[far].covers(result[near]) }
  }

  steps = max(count - 1, 1)
  var sections = List.filled_by(count, i => {
    diameter = (first * (steps - i) + last * i + steps / 2) / steps
    oval(diameter, diameter)
  })

  // Odd and even circles have centers half a cell apart, so a circle can stick out of the next size
  // up. Working from the thin end, each section takes in the one before it.
  if first > last { sections.reverse() }
  for i in 1..count {
    invariant every thick in 0..i, thin in 0..thick { sections[thick].covers(sections[thin]) }

    sections[i] = sections[i].union(sections[i - 1])
  }

  if first > last { sections.reverse() }
  sections
}

fn Section.union(self, other: Section) -> Section {
  claim every y in 0..frame_size, x in 0..frame_size {
    result.rows[y][x] == (@rows[y][x] or other.rows[y][x])
  }

  var rows = @rows
  for y in 0..frame_size { add_wood(edit rows[y], other.rows[y]) }

  Section { rows }
}

fn add_wood(edit row: [Bool; frame_size], other: [Bool; frame_size]) {
  claim every x in 0..frame_size { row[x] == ((old row)[x] or other[x]) }

  for x, is_wood in other {
    if is_wood { row[x] = true }
  }
}

fn place(width: Span, height: Span, offset: Offset, is_wood: fn(Int, Int) -> Bool) -> Section {
  left = (frame_size - width) / 2 + offset.x
  bottom = (frame_size - height) / 2 + offset.y
  if not (0 <= left <= frame_size - width and 0 <= bottom <= frame_size - height) {
    fail Refusal.outside
  }

  var rows = [[false; frame_size]; frame_size]
  for y in 0..height {
    for x in 0..width { rows[bottom + y][left + x] = is_wood(x, y) }
  }

  Section { rows }
}
