import math { pi }

test "a drawing is read from the top down" {
  section = drawn("#./..")
  expect section.cells() == 1 and section.rows[90][89]
}

test "an oval has wood, and about an ellipse's area" (width: Span, height: Span) {
  cells = oval(width, height).cells()
  expect cells > 0
  expect (F64(cells) - pi * F64(width * height) / 4.0).abs() <= F64(width + height) / 2.0
}

test "a cell of an oval is wood just if its center is inside" (width: Span, height: Span) {
  section = oval(width, height)
  for y in 0..height {
    for x in 0..width {
      across = (F64(x) + 0.5) / F64(width) * 2.0 - 1.0
      upward = (F64(y) + 0.5) / F64(height) * 2.0 - 1.0
      expect section.rows[(180 - height) / 2 + y][(180 - width) / 2 + x]
        == (across * across + upward * upward <= 1.0)
    }
  }
}

test "a taper's diameters are rounded to the nearest cell" {
  // A section has the wood of its own circle and of the thinner ones, and no more.
  circles = [10, 11, 12, 12, 13].map(diameter => oval(diameter, diameter))
  sections = taper(10, 13, 5)
  expect sections.size == 5
  for at, section in sections {
    for y in 0..frame_size {
      for x in 0..frame_size {
        expect section.rows[y][x] == circles[..at + 1].any(circle => circle.rows[y][x])
      }
    }
  }
}

type Short = Int where 2 <= it <= 8

test "a taper's thin end is a circle, and its thick end is as wide and high as was asked" (
  first: Span,
  last: Span,
  count: Short,
) {
  sections = taper(first, last, count)
  (thin, thick) = (min(first, last), max(first, last))
  (tip, butt) = if first < last { (0, count - 1) } else { (count - 1, 0) }
  expect sections[tip] == oval(thin, thin)
  expect sections[butt].rows.count(row => row.has(true)) == thick
  expect sections[butt].rows.map(row => row.count(is_wood => is_wood)).max() == thick
}

test "a taper begins and ends at the diameters that were given" {
  expect taper(40, 30, 3) == [oval(40, 40), oval(35, 35), oval(30, 30)]
  expect taper(30, 40, 2) == [oval(30, 30), oval(40, 40)]
  expect taper(40, 30, 1) == [oval(40, 40)]
}
