// Rectangles of cells, as seen from the end of the log. They're in the scanner's frame, which turns
// with the log, so a cell keeps its coordinates from loading to unloading.
import ./units { frame_size }

// The right and top edges are just outside the area.
pub data Area { left: Int, right: Int, bottom: Int, top: Int }
  where 0 <= left <= right <= frame_size and 0 <= bottom <= top <= frame_size

pub const frame = Area { left: 0, right: frame_size, bottom: 0, top: frame_size }

pub fn Area.has(self, x: Int, y: Int) -> Bool { @left <= x < @right and @bottom <= y < @top }
