// What has been taken from one log, in cells.
import ./piece { Board, Piece }

pub type Books {
  pub readonly board_cells: Int = 0,
  pub readonly sawdust: Int = 0,
  pub readonly offcuts: Int = 0,
  // Only the proofs have this list, since a log can give tens of thousands of boards.
  pub readonly board_history: ProofOnly<List<Board>> = proof_only([]),
}
  claim @board_cells == @board_history.sum(board => board.size.cells())

pub fn Books.new() -> Books { Books {} }

// Enters a piece that has left the carriage, and the sawdust of the pass that took it off.
pub fn Books.enter(edit self, piece: Piece, pass_sawdust: Int) {
  claim @has_entered(piece, pass_sawdust, old self)

  @board_cells += piece.board_cells()
  @sawdust += pass_sawdust + piece.sawdust
  @offcuts += piece.offcuts
  @board_history = proof_only(@board_history + piece.all_boards())
}

// The books have grown by just this piece and this much sawdust.
pub spec fn Books.has_entered(self, piece: Piece, pass_sawdust: Int, before: Books) -> Bool {
  @board_history == before.board_history + piece.all_boards()
    and @sawdust == before.sawdust + pass_sawdust + piece.sawdust
    and @offcuts == before.offcuts + piece.offcuts
}
