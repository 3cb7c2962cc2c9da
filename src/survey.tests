import ./section

type Small = Int where 1 <= it <= 14

test "the highest level matches trying every place" (
  butt: (Small, Small),
  tip: (Small, Small),
  across: Small,
  upward: Small,
  up: Side,
) {
  var log = Scan()
  log.extend([section.oval(butt.0, butt.1), section.oval(tip.0, tip.1, section.Offset { x: 1 })])
  wood = log.bounds(area.frame)
  room = Room(solid_places(log), across, upward)
  (thickness, width) = if up is :top | :bottom { (upward, across) } else { (across, upward) }

  var levels = List<Int>()
  for level in 0..=wood.height(up) - thickness {
    for left in 0..=wood.width(up) - width {
      board = wood.layers(up, level, level + thickness).columns(up, left, left + width)
      if log.is_solid(board) { levels.push(level) }
    }
  }

  expect room.thickness(up) == thickness
  expect room.highest_level(wood, up) == levels.last()
  expect room.reach(wood, up)
    == if levels.is_empty() { 0 } else { levels[levels.size - 1] + thickness - levels[0] }
}

test "a board can fill the whole frame" {
  var log = Scan()
  log.extend([section.Section { rows: [[true; frame_size]; frame_size] }])
  expect Room(solid_places(log), frame_size, frame_size).highest_level(area.frame, :top) == 0
}
