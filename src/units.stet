// Everything is measured in cells. A cell is 5 mm wide, 5 mm high and one section long.

pub const frame_size = 180   // The widest and highest log that the mill takes, which is 90 cm.
pub const max_sections = 64  // The longest, which is 6.4 m.

pub type Span = Int where 1 <= it <= frame_size
pub type Length = Int where 1 <= it <= max_sections

// The size of a board. Its length is in sections.
pub data Dimensions { thickness: Span, width: Span, length: Length }

pub fn Dimensions.cells(self) -> Int { @thickness * @width * @length }

// A board can be laid on its edge, so its thickness and width may be either way round.
pub fn Dimensions.meets(self, wanted: Dimensions) -> Bool {
  claim result
    == (min(@thickness, @width) >= min(wanted.thickness, wanted.width)
      and max(@thickness, @width) >= max(wanted.thickness, wanted.width)
      and @length >= wanted.length)

  fits_flat = @thickness >= wanted.thickness and @width >= wanted.width
  fits_on_edge = @thickness >= wanted.width and @width >= wanted.thickness
  (fits_flat or fits_on_edge) and @length >= wanted.length
}

// The narrowest board of some thickness that meets this size, if any does.
pub fn Dimensions.trimmed_from(self, thickness: Int) -> Dimensions? {
  claim if result is some(least) {
    least.meets(self) and least.thickness == thickness and least.length == @length
  }

  claim every board: Dimensions {
    if board.thickness == thickness and board.meets(self) {
      result is some(least) and least.width <= board.width
    }
  }

  (thin, wide) = (min(@thickness, @width), max(@thickness, @width))
  if thickness < thin { return none }
  Dimensions { thickness, width: if thickness >= wide { thin } else { wide }, length: @length }
}

pub Dimensions is Shown {
  fn text(self) -> Text { "{@thickness}x{@width}x{@length}" }
}
