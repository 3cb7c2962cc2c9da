// How fast the carriage feeds the log past the blade, in millimeters a second.
import ./area { Area }
import ./scan { Scan }

const top_speed = 400
const section_mm = 100

// The teeth can only carry so much dust, which limits the speed times the cells in the cut.
const blade_capacity = 12_000

// The feed in each section of a pass.
pub fn speeds(log: Scan, kerf: Area) -> List<Int> {
  claim result.size == log.sections.size
  claim every speed in result { speed > 0 }

  // The figures are written out, so that a slip in a constant above would be caught.
  claim every i, section in log.sections {
    cells = section.cells_in(kerf)
    result[i] == if cells <= 30 { 400 } else { 12_000 / cells }
  }

  // **Wider wood is never fed faster.**
  claim every i, one in log.sections, j, other in log.sections {
    if one.cells_in(kerf) > other.cells_in(kerf) { result[i] <= result[j] }
  }

  log.sections.map(section => speed_through(section.cells_in(kerf)))
}

fn speed_through(cells: Int) -> Int {
  require 0 <= cells <= blade_capacity

  // The blade is never overloaded, and the feed is no slower than that takes.
  claim 0 < result <= top_speed and result * cells <= blade_capacity
  claim result == top_speed or (result + 1) * cells > blade_capacity

  if cells * top_speed <= blade_capacity { top_speed } else { blade_capacity / cells }
}

// How long a pass would take. The simulation doesn't make anyone wait for it.
pub fn milliseconds(speeds: [Int]) -> Int {
  speeds.sum(speed => (1000 * section_mm).ceil_div(speed))
}
