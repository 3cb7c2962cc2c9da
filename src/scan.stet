// A scanned log. Every pass runs its whole length, so any piece of it is the wood in some Area.
import ./area { Area, frame }
import ./refusal { Refusal }
import ./section { Section }
import ./units { frame_size, max_sections }

pub type Scan {
  pub readonly sections: List<Section> = [],
  // For each place in the frame, the number of sections that have wood there.
  depths: [[u8; frame_size]; frame_size] = [[0; frame_size]; frame_size],
} where sections.size <= max_sections
  claim every y in 0..frame_size, x in 0..frame_size {
    @depths[y][x] == @sections.count(section => section.rows[y][x])
  }
  claim total(@depths) == @sections.sum(section => section.cells())

pub fn Scan.new() -> Scan { Scan {} }

pub fn Scan.length(self) -> Int { @sections.size }

// Adds sections to the log's far end, either all of them or none.
pub fn Scan.extend(edit self, sections: [Section]) {
  claim succeeds == (old @sections.size + sections.size <= max_sections)
  claim if succeeds { @sections == old @sections + sections } else { self == old self }

  if @length() + sections.size > max_sections { fail Refusal.too_many_sections }
  for section in sections { @push(section) }
}

fn Scan.push(edit self, section: Section) {
  require @sections.size < max_sections

  for y in 0..frame_size {
    invariant every row in 0..frame_size, x in 0..frame_size {
      @depths[row][x] == (old @depths)[row][x] + Int(row < y and section.rows[row][x])
    }

    invariant total(@depths)
      == total(old @depths) + section.rows[..y].sum(row => row.count(is_wood => is_wood))

    deepen(edit @depths[y], section.rows[y])
  }

  @sections.push(section)
}

fn deepen(edit depths: [u8; frame_size], row: [Bool; frame_size]) {
  claim every x in 0..frame_size { depths[x] == (old depths)[x] + Int(row[x]) }
  claim depths.sum(depth => Int(depth))
    == (old depths).sum(depth => Int(depth)) + row.count(is_wood => is_wood)

  for x, is_wood in row {
    invariant every i in 0..frame_size { depths[i] == (old depths)[i] + Int(i < x and row[i]) }
    invariant depths.sum(depth => Int(depth))
      == (old depths).sum(depth => Int(depth)) + row[..x].count(is_wood => is_wood)

    if is_wood { depths[x] += 1 }
  }
}

spec fn total(depths: [[u8; frame_size]]) -> Int { depths.sum(row => row.sum(depth => Int(depth))) }

// The cells of wood in an area, over the log's whole length.
pub fn Scan.cells_in(self, area: Area) -> Int {
  @depths[area.bottom..area.top].sum(row => row[area.left..area.right].sum(depth => Int(depth)))
}

pub fn Scan.cells(self) -> Int {
  claim result == @sections.sum(section => section.cells())

  @cells_in(frame)
}
