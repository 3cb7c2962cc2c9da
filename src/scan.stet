// A scanned log. Every pass runs its whole length, so any piece of it is the wood in some Area.
import ./area { Area, frame, Side }
import ./refusal { Refusal }
import ./section { Section }
import ./units { frame_size, max_sections }

pub type Scan {
  pub readonly sections: List<Section> = [],
  // For each place in the frame, the number of sections that have wood there.
  depths: [[u8; frame_size]; frame_size] = [[0; frame_size]; frame_size],
} where sections.size <= max_sections
  claim every y in 0..frame_size, x in 0..frame_size {
    @depths[y][x] == @sections.count(section => section.rows[y][x])
  }
  claim total(@depths) == @sections.sum(section => section.cells())

pub fn Scan.new() -> Scan { Scan {} }

pub fn Scan.length(self) -> Int { @sections.size }

// Adds sections to the log's far end, either all of them or none.
pub fn Scan.extend(edit self, sections: [Section]) {
  claim succeeds == (old @sections.size + sections.size <= max_sections)
  claim if succeeds { @sections == old @sections + sections } else { self == old self }

  if @length() + sections.size > max_sections { fail Refusal.too_many_sections }
  for section in sections { @push(section) }
}

fn Scan.push(edit self, section: Section) {
  require @sections.size < max_sections

  for y in 0..frame_size {
    invariant every row in 0..frame_size, x in 0..frame_size {
      @depths[row][x] == (old @depths)[row][x] + Int(row < y and section.rows[row][x])
    }

    invariant total(@depths)
      == total(old @depths) + section.rows[..y].sum(row => row.count(is_wood => is_wood))

    deepen(edit @depths[y], section.rows[y])
  }

  @sections.push(section)
}

fn deepen(edit depths: [u8; frame_size], row: [Bool; frame_size]) {
  claim every x in 0..frame_size { depths[x] == (old depths)[x] + Int(row[x]) }
  claim depths.sum(depth => Int(depth))
    == (old depths).sum(depth => Int(depth)) + row.count(is_wood => is_wood)

  for x, is_wood in row {
    if is_wood { depths[x] += 1 }
  }
}

spec fn total(depths: [[u8; frame_size]]) -> Int { depths.sum(row => row.sum(depth => Int(depth))) }

// The cells of wood in an area, over the log's whole length.
pub fn Scan.cells_in(self, area: Area) -> Int {
  claim result >= 0

  @depths[area.bottom..area.top].sum(row => row[area.left..area.right].sum(depth => Int(depth)))
}

pub fn Scan.cells(self) -> Int {
  claim result == @sections.sum(section => section.cells())

  @cells_in(frame)
}

pub spec fn Scan.is_all_wood(self, area: Area) -> Bool {
  every section in @sections, y in area.bottom..area.top, x in area.left..area.right {
    section.rows[y][x]
  }
}

// Whether an area is all wood, from one end of the log to the other.
pub fn Scan.is_solid(self, area: Area) -> Bool {
  claim result == @is_all_wood(area)

  length = @length()
  every x in area.left..area.right, y in area.bottom..area.top { @depths[y][x] == length }
}

// The part is the whole with nothing but air left out.
pub spec fn Scan.has_all_wood_in(self, whole: Area, part: Area) -> Bool {
  whole.contains(part) and @cells_in(part) == @cells_in(whole)
}

// Some section has wood at this place in the area.
pub spec fn Scan.has_wood_at(self, area: Area, x: Int, y: Int) -> Bool {
  area.has(x, y) and @depths[y][x] > 0
}

// With this side up, the area has wood in its lowest layer, unless it has no layers.
pub spec fn Scan.rests_on_bed(self, area: Area, up: Side) -> Bool {
  area.height(up) == 0
    or any x: Int, y: Int { @has_wood_at(area, x, y) and area.level(up, x, y) == 0 }
}

// The smallest area that holds all of an area's wood.
pub fn Scan.bounds(self, area: Area) -> Area {
  claim @has_all_wood_in(area, result)
  claim every x: Int, y: Int {
    if @has_wood_at(area, x, y) { result.has(x, y) }
  }

  claim every up: Side { @rests_on_bed(result, up) }

  var bounds = area
  for at, side in Side.all {
    invariant every done: Side {
      if Int(done) < at { @rests_on_bed(bounds, done.turned(2)) }
    }

    bounds = @without_air_above(bounds, side)
  }

  bounds
}

fn Scan.without_air_above(self, area: Area, up: Side) -> Area {
  claim @has_all_wood_in(area, result) and @rests_on_bed(result, up.turned(2))
  claim every x: Int, y: Int {
    if @has_wood_at(area, x, y) { result.has(x, y) }
  }

  var height = area.height(up)
  while height > 0 and @cells_in(area.layers(up, height - 1, height)) == 0 {
    proof layers_add_up(self, area, up, 0, height - 1, height)
    proof only_air_counts_zero(self, area.layers(up, height - 1, height))
    height -= 1
  }

  proof only_air_counts_zero(self, area.layers(up, max(height - 1, 0), height))
  area.layers(up, 0, height)
}

pub proof fn only_air_counts_zero(scan: Scan, area: Area) {
  claim (scan.cells_in(area) == 0) == every x: Int, y: Int { not scan.has_wood_at(area, x, y) }

  prove (scan.cells_in(area) == 0) == every y in area.bottom..area.top {
    scan.depths[y][area.left..area.right].sum(depth => Int(depth)) == 0
  }

  prove every y in area.bottom..area.top {
    (scan.depths[y][area.left..area.right].sum(depth => Int(depth)) == 0)
      == every x in area.left..area.right { not scan.has_wood_at(area, x, y) }
  }
}

// Dividing an area neither makes nor loses wood.
pub proof fn layers_add_up(scan: Scan, area: Area, up: Side, low: Int, middle: Int, high: Int) {
  require 0 <= low <= middle <= high <= area.height(up)
  claim scan.cells_in(area.layers(up, low, high))
    == scan.cells_in(area.layers(up, low, middle)) + scan.cells_in(area.layers(up, middle, high))

  whole = area.layers(up, low, high)
  lower = area.layers(up, low, middle)
  match up {
    :top => rows_add_up(scan, whole, lower.top)
    :bottom => rows_add_up(scan, whole, lower.bottom)
    :right => columns_add_up(scan, whole, lower.right)
    :left => columns_add_up(scan, whole, lower.left)
  }
}

// Counting an area place by place gives the same as counting it section by section.
pub proof fn sections_add_up(scan: Scan, area: Area) {
  claim scan.cells_in(area) == scan.sections.sum(section => section.cells_in(area))
  decreases area.top

  if area.bottom < area.top {
    y = area.top - 1
    sections_add_up(scan, Area { ..area, top: y })
    row_adds_up(scan, y, area.left, area.right)
    prove every section in scan.sections {
      section.cells_in(area)
        == section.cells_in(Area { ..area, top: y })
          + section.rows[y][area.left..area.right].count(is_wood => is_wood)
    }
  }
}

proof fn row_adds_up(scan: Scan, y: Int, left: Int, right: Int) {
  require 0 <= y < frame_size and 0 <= left <= right <= frame_size
  claim scan.depths[y][left..right].sum(depth => Int(depth))
    == scan.sections.sum(section => section.rows[y][left..right].count(is_wood => is_wood))

  if left < right { row_adds_up(scan, y, left, right - 1) }
}

pub proof fn solid_layers_stack(scan: Scan, area: Area, up: Side, from: Int, to: Int) {
  require 0 <= from <= to <= area.height(up)
  require every at in from..to { scan.is_all_wood(area.layers(up, at, at + 1)) }
  claim scan.is_all_wood(area.layers(up, from, to))

  if from < to { solid_layers_stack(scan, area, up, from, to - 1) }
}

pub proof fn solid_wood_fills_its_box(scan: Scan, area: Area) {
  require scan.is_all_wood(area)
  claim scan.cells_in(area) == (area.top - area.bottom) * (area.right - area.left) * scan.length()

  row_cells = (area.right - area.left) * scan.length()
  prove every y in area.bottom..area.top, x in area.left..area.right {
    scan.depths[y][x] == scan.length()
  }

  prove every y in area.bottom..area.top {
    scan.depths[y][area.left..area.right].sum(depth => Int(depth)) == row_cells
  } by {
    sum_bounds(
      scan.depths[y][area.left..area.right],
      depth => Int(depth),
      scan.length(),
      scan.length(),
    )
  }

  sum_bounds(
    scan.depths[area.bottom..area.top],
    row => row[area.left..area.right].sum(depth => Int(depth)),
    row_cells,
    row_cells,
  )
}

proof fn rows_add_up(scan: Scan, area: Area, y: Int) {
  require area.bottom <= y <= area.top
  claim scan.cells_in(area)
    == scan.cells_in(Area { ..area, top: y }) + scan.cells_in(Area { ..area, bottom: y })
}

proof fn columns_add_up(scan: Scan, area: Area, x: Int) {
  require area.left <= x <= area.right
  claim scan.cells_in(area)
    == scan.cells_in(Area { ..area, right: x }) + scan.cells_in(Area { ..area, left: x })
}
