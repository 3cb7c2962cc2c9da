// Rectangles of cells, as seen from the end of the log. They're in the scanner's frame, which turns
// with the log, so a cell keeps its coordinates from loading to unloading.
import ./units { frame_size }

// The right and top edges are just outside the area.
pub data Area { left: Int, right: Int, bottom: Int, top: Int }
  where 0 <= left <= right <= frame_size and 0 <= bottom <= top <= frame_size

pub const frame = Area { left: 0, right: frame_size, bottom: 0, top: frame_size }
pub const nowhere = Area { left: 0, right: 0, bottom: 0, top: 0 }

pub fn Area.has(self, x: Int, y: Int) -> Bool { @left <= x < @right and @bottom <= y < @top }

pub fn Area.contains(self, other: Area) -> Bool {
  @left <= other.left and other.right <= @right and @bottom <= other.bottom and other.top <= @top
}

pub fn Area.is_apart_from(self, other: Area) -> Bool {
  claim if result {
    every x: Int, y: Int { not (@has(x, y) and other.has(x, y)) }
  }

  @right <= other.left or other.right <= @left or @top <= other.bottom or other.top <= @bottom
}

// The frame's sides, in the order that they come up as the log is turned clockwise.
pub type Side = top | left | bottom | right

pub type Quarters = Int where 0 <= it <= 3

// The side that's up after a clockwise turn, if this one was up before.
pub fn Side.turned(self, quarters: Quarters) -> Side { Side.all[(Int(self) + quarters) % 4] }

// The methods below measure an area as it lies on the bed, with the side `up` facing up.

pub fn Area.height(self, up: Side) -> Int {
  match up {
    :top | :bottom => @top - @bottom
    :left | :right => @right - @left
  }
}

pub fn Area.width(self, up: Side) -> Int { @height(up.turned(3)) }

// The number of layers that are under a cell.
pub spec fn Area.level(self, up: Side, x: Int, y: Int) -> Int {
  match up {
    :top => y - @bottom
    :bottom => @top - 1 - y
    :right => x - @left
    :left => @right - 1 - x
  }
}

// The part that's between two heights above the bed.
pub fn Area.layers(self, up: Side, from: Int, to: Int) -> Area {
  require 0 <= from <= to <= @height(up)

  match up {
    :top => Area { ..self, bottom: @bottom + from, top: @bottom + to }
    :bottom => Area { ..self, bottom: @top - to, top: @top - from }
    :right => Area { ..self, left: @left + from, right: @left + to }
    :left => Area { ..self, left: @right - to, right: @right - from }
  }
}

// The part that's between two distances from the edge that lies on the left.
pub fn Area.columns(self, up: Side, from: Int, to: Int) -> Area { @layers(up.turned(3), from, to) }

// The number of columns that lie to the left of a part.
pub fn Area.columns_left_of(self, up: Side, part: Area) -> Int {
  match up {
    :top => part.left - @left
    :left => part.bottom - @bottom
    :bottom => @right - part.right
    :right => @top - part.top
  }
}
