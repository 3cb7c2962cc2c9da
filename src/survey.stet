// Tells the planner, in constant time, where a log has room for a board.
import ./area { Area, Side }
import ./scan { Scan }
import ./units { frame_size, Span }

// A set of places in the frame, kept as a summed-area table so that any area is quick to count.
pub type Places { totals: List<u16> }

const stride = frame_size + 1

fn Places.of(has: fn(Int, Int) -> Bool) -> Places {
  var totals = List.filled(stride * stride, u16(0))
  for y in 0..frame_size {
    var in_row: u16 = 0
    for x in 0..frame_size {
      if has(x, y) { in_row += 1 }
      totals[(y + 1) * stride + x + 1] = totals[y * stride + x + 1] + in_row
    }
  }

  Places { totals }
}

pub fn Places.count_in(self, area: Area) -> Int {
  @before(area.right, area.top)
    - @before(area.left, area.top)
    - @before(area.right, area.bottom)
    + @before(area.left, area.bottom)
}

fn Places.before(self, x: Int, y: Int) -> Int { @totals[y * stride + x] }

// The places that are wood from one end of the log to the other.
pub fn solid_places(log: Scan) -> Places {
  Places.of((x, y) => log.is_solid(Area { left: x, right: x + 1, bottom: y, top: y + 1 }))
}

// Where a rectangle of one size is all solid wood, by its bottom left corner.
pub type Room { pub readonly across: Span, pub readonly upward: Span, corners: Places }

pub fn Room.new(solid: Places, across: Span, upward: Span) -> Room {
  corners = Places.of((x, y) => {
    x + across <= frame_size
      and y + upward <= frame_size
      and solid.count_in(Area { left: x, right: x + across, bottom: y, top: y + upward })
        == across * upward
  })

  Room { across, upward, corners }
}

pub fn Room.thickness(self, up: Side) -> Int {
  Area { left: 0, right: @across, bottom: 0, top: @upward }.height(up)
}

fn Room.is_in(self, area: Area) -> Bool {
  right = area.right - @across + 1
  top = area.top - @upward + 1
  area.left < right and area.bottom < top and @corners.count_in(Area { ..area, right, top }) > 0
}

// The greatest height above the bed that the rectangle's underside can have.
pub fn Room.highest_level(self, wood: Area, up: Side) -> Int? {
  claim if result is not none { wood.left < wood.right and wood.bottom < wood.top }

  if not @is_in(wood) { return none }
  @level_near_top(wood, up)
}

// The same, for wood that's known to have room for it.
fn Room.level_near_top(self, wood: Area, up: Side) -> Int {
  // It's usually at or near the top, so the search starts there, and takes longer steps as it goes.
  height = wood.height(up)
  var fits = 0, too_high = height - @thickness(up) + 1, step = 1
  while too_high - fits > 1 {
    level = max(too_high - step, (fits + too_high) / 2)
    if @is_in(wood.layers(up, level, height)) { fits = level } else { too_high = level }
    step *= 2
  }

  fits
}

// The height from the lowest layer that the rectangle can cover to the highest, or 0 if it can't
// fit.
pub fn Room.reach(self, wood: Area, up: Side) -> Int {
  if not @is_in(wood) { return 0 }
  highest = @level_near_top(wood, up)
  from_below = @level_near_top(wood, up.turned(2))
  lowest = wood.height(up) - from_below - @thickness(up)
  highest + @thickness(up) - lowest
}
