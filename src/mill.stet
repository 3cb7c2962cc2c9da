// The whole mill, and the steps that a sawyer can take with it.
import ./carriage { BladeHeight, Carriage, ClampHeight, Pass }
import ./edger { Board, Piece, Trimmed }
import ./orders { Cutting, Order, OrderBook }
import ./trimmer

pub data Mill { carriage: Carriage = Carriage(), book: OrderBook = OrderBook() }

// Quarters, clockwise. There's no TURN 0, so a plan that had one couldn't be followed.
pub type Turn = Int where 1 <= it <= 3

pub type Step =
  | clamp(ClampHeight)
  | unclamp
  | turn(Turn)
  | blade(BladeHeight)
  | saw(Cutting)
  | unload(Cutting)

// The same step, but with any piece that it gives trimmed for these orders.
pub fn Step.trimming(self, ids: [Int]) -> Step {
  match self {
    :saw(_) => :saw(:trim(ids))
    :unload(_) => :unload(:trim(ids))
    :clamp(_) | :unclamp | :turn(_) | :blade(_) => self
  }
}

// `filled` is the order that took the piece's untrimmed board.
pub type Outcome =
  | adjusted
  | sawn(pass: Pass, filled: Order?)
  | unloaded(piece: Piece, filled: Order?)

pub fn Outcome.board(self) -> Board? {
  match self {
    :adjusted => none
    :sawn(pass, _) => pass.piece.board
    :unloaded(piece, _) => piece.board
  }
}

pub fn Outcome.trimmed(self) -> [Trimmed] {
  match self {
    :adjusted => []
    :sawn(pass, _) => pass.piece.trimmed
    :unloaded(piece, _) => piece.trimmed
  }
}

pub fn Outcome.filled(self) -> Order? {
  match self {
    :adjusted => none
    :sawn(_, filled) | :unloaded(_, filled) => filled
  }
}

pub spec fn Step.is_safe_on(self, carriage: Carriage) -> Bool {
  match self {
    :unclamp | :blade(_) => true
    :clamp(_) => not carriage.is_empty()
    :turn(_) | :unload(_) => not carriage.is_empty() and carriage.clamp is none
    :saw(_) => not carriage.is_empty() and carriage.clamp is some(tips) and carriage.blade > tips
  }
}

// The step did what it says and nothing else, and its outcome tells of all the wood that left.
pub spec fn Step.is_done(self, before: Carriage, after: Carriage, outcome: Outcome) -> Bool {
  clamp: ClampHeight? = match self {
    :clamp(height) => height
    :unclamp => none
    else => before.clamp
  }

  up = if self is :turn(quarters) { before.up.turned(quarters) } else { before.up }
  blade = if self is :blade(height) { height } else { before.blade }
  if after.clamp != clamp or after.up != up or after.blade != blade { return false }

  match self {
    :saw(_) => outcome is :sawn(pass, _)
      and outcome.board() == pass.piece.board
      and after.has_sawn(before, pass)
      and after.gained(before, pass.piece, pass.sawdust)
    :unload(_) => outcome is :unloaded(piece, _)
      and outcome.board() == piece.board
      and after.gained(before, piece, 0)
      and after.has_unloaded(before, piece)
    :clamp(_) | :unclamp | :turn(_) | :blade(_) =>
      outcome is :adjusted and after.has_same_wood(before)
  }
}

// **An order is filled only by a board that meets its size from end to end,** and by one that has
// just left the carriage. A board that an open order could use is never spare.
pub spec fn Mill.has_delivered(self, outcome: Outcome, before: Mill) -> Bool {
  if not @book.has_counted(outcome.filled(), before.book.orders) { return false }
  board = outcome.board() else return outcome.filled() is none
  if outcome.filled() is some(order) and not board.size.meets(order.size) { return false }

  board.is_sound(@carriage.log)
    and @carriage.boards == before.carriage.boards + [board]
    and before.book.passes_over_none(board.size, :whole, outcome.filled())
}

pub fn Mill.obey(edit self, step: Step) -> Outcome {
  // **Every safe step is obeyed, and no other.**
  claim succeeds == step.is_safe_on(old @carriage)
  claim if succeeds { step.is_done(old @carriage, @carriage, result) } else { self == old self }
  claim if succeeds { @has_delivered(result, old self) }
  claim @book.last_id == old @book.last_id

  match step {
    :clamp(height) => @carriage.close_clamps(height)
    :unclamp => @carriage.open_clamps()
    :turn(quarters) => @carriage.turn(quarters)
    :blade(height) => @carriage.set_blade(height)
    :saw(cutting) => {
      named = @book.named(cutting)
      pass = @carriage.saw(named)
      return :sawn(pass, @deliver(pass.piece, cutting))
    }
    :unload(cutting) => {
      named = @book.named(cutting)
      piece = @carriage.unload(named)
      return :unloaded(piece, @deliver(piece, cutting))
    }
  }

  :adjusted
}

fn Mill.deliver(edit self, piece: Piece, cutting: Cutting) -> Order? {
  @book.fill_trimmed(piece.trimmed)
  @book.fill((try piece.board).size, cutting)
}
