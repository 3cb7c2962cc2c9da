// How good some cuts are. Scores are compared field by field, and the greater is always the better.
pub type Score {
  ordered_cells: Int,
  solid_left: Int,  // The places on the carriage that are still wood from end to end.
  ease: Int,        // The effort, negated so that less of it is better.
}

Score is Ordered

pub fn Score.new(ordered_cells: Int, solid_left: Int, effort: Int) -> Score {
  Score { ordered_cells, solid_left, ease: -effort }
}

// A key that sorts the best first, which is faster than sorting with a comparison.
pub fn Score.negated(self) -> Score {
  Score { ordered_cells: -@ordered_cells, solid_left: -@solid_left, ease: -@ease }
}
