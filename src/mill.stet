// The whole mill, and the steps that a sawyer can take with it.
import ./carriage { BladeHeight, Carriage, ClampHeight, Pass }
import ./orders { Cutting, Order, OrderBook }
import ./piece { Board, Piece, Trimmed }
import ./trimmer

pub data Mill { carriage: Carriage = Carriage(), book: OrderBook = OrderBook() }

// Quarters, clockwise. There's no TURN 0, so a plan that had one couldn't be followed.
pub type Turn = Int where 1 <= it <= 3

pub type Step =
  | clamp(ClampHeight)
  | unclamp
  | turn(Turn)
  | blade(BladeHeight)
  | saw(Cutting)
  | unload(Cutting)

// No other step can remove wood, though a pass needn't either.
pub fn Step.may_cut(self) -> Bool { self is :saw(_) | :unload(_) }

pub spec fn Step.cutting(self) -> Cutting {
  match self {
    :saw(cutting) | :unload(cutting) => cutting
    :clamp(_) | :unclamp | :turn(_) | :blade(_) => :whole
  }
}

// The same step, but with any piece that it gives trimmed for these orders.
pub fn Step.trimming(self, ids: [Int]) -> Step {
  match self {
    :saw(_) => :saw(:trim(ids))
    :unload(_) => :unload(:trim(ids))
    :clamp(_) | :unclamp | :turn(_) | :blade(_) => self
  }
}

// If the step gives a piece, it's trimmed for all of these orders and no others.
pub spec fn Step.trims_for_just(self, named: [Order]) -> Bool {
  match self {
    :saw(cutting) | :unload(cutting) => cutting.names_just(named)
    :clamp(_) | :unclamp | :turn(_) | :blade(_) => true
  }
}

// `filled` is the order that took the piece's untrimmed board.
pub type Outcome =
  | adjusted
  | sawn(pass: Pass, filled: Order?)
  | unloaded(piece: Piece, filled: Order?)

pub fn Outcome.board(self) -> Board? {
  match self {
    :adjusted => none
    :sawn(pass, _) => pass.piece.board
    :unloaded(piece, _) => piece.board
  }
}

pub fn Outcome.trimmed(self) -> [Trimmed] {
  match self {
    :adjusted => []
    :sawn(pass, _) => pass.piece.trimmed
    :unloaded(piece, _) => piece.trimmed
  }
}

pub fn Outcome.filled(self) -> Order? {
  match self {
    :adjusted => none
    :sawn(_, filled) | :unloaded(_, filled) => filled
  }
}

// The cells that were ordered, in the boards that went to orders.
pub fn Outcome.ordered_cells(self) -> Int {
  untrimmed = if @filled() is some(order) { order.size.cells() } else { 0 }
  @trimmed().sum(it => it.ordered.cells()) + untrimmed
}

pub spec fn Step.is_safe_on(self, carriage: Carriage) -> Bool {
  match self {
    :unclamp | :blade(_) => true
    :clamp(_) => not carriage.is_empty()
    :turn(_) | :unload(_) => not carriage.is_empty() and carriage.clamp is none
    :saw(_) => not carriage.is_empty() and carriage.clamp is some(tips) and carriage.blade > tips
  }
}

// The step did what it says and nothing else, and its outcome tells of all the wood that left.
pub spec fn Step.is_done(self, before: Carriage, after: Carriage, outcome: Outcome) -> Bool {
  clamp: ClampHeight? = match self {
    :clamp(height) => height
    :unclamp => none
    else => before.clamp
  }

  up = if self is :turn(quarters) { before.up.turned(quarters) } else { before.up }
  blade = if self is :blade(height) { height } else { before.blade }
  if after.clamp != clamp or after.up != up or after.blade != blade { return false }

  match self {
    :saw(_) => outcome is :sawn(pass, _)
      and outcome.board() == pass.piece.board
      and outcome.trimmed() == pass.piece.trimmed
      and after.has_sawn(before, pass)
      and after.gained(before, pass.piece, pass.sawdust)
    :unload(_) => outcome is :unloaded(piece, _)
      and outcome.board() == piece.board
      and outcome.trimmed() == piece.trimmed
      and after.gained(before, piece, 0)
      and after.has_unloaded(before, piece)
    :clamp(_) | :unclamp | :turn(_) | :blade(_) =>
      outcome is :adjusted and after.has_same_wood(before)
  }
}

// **An order is filled only by a board that meets its size from end to end,** and by one that has
// just left the carriage. An untrimmed board that an open order could use is never spare, unless
// that order was named.
pub spec fn Mill.has_delivered(self, outcome: Outcome, cutting: Cutting, before: Mill) -> Bool {
  if not @book.has_gained(outcome.trimmed(), outcome.filled(), before.book.orders) { return false }
  piece = match outcome {
    :adjusted => return outcome.filled() is none and outcome.trimmed().is_empty()
    :sawn(pass, _) => pass.piece
    :unloaded(piece, _) => piece
  }

  if not piece.is_sound(@carriage.log) { return false }
  @carriage.books.board_history == before.carriage.books.board_history + piece.all_boards()
    and is_trimmed_as_named(piece, cutting, before.book, @carriage)
    and before.book.would_choose(outcome.filled(), piece.board, cutting)
}

// The trimmed boards are for named orders that they meet, and **there's no room left for a board
// that a named order still needs.** A piece that has none has no kerfs either.
spec fn is_trimmed_as_named(
  piece: Piece,
  cutting: Cutting,
  book: OrderBook,
  carriage: Carriage,
) -> Bool {
  piece.trimmed.size <= 200
    and (piece.sawdust == 0 or not piece.trimmed.is_empty())
    and (every it in piece.trimmed {
      cutting.names(it.order)
        and any order in book.orders { order.id == it.order and it.board.size.meets(order.size) }
    })
    and every order in book.orders {
      if cutting.names(order.id) {
        trimmer.leaves_no_room(piece, carriage.log, carriage.up, order)
      }
    }
}

// The orders that count for a plan, oldest first. They're open, and aren't longer than the log.
pub fn Mill.live_orders(self) -> List<Order> {
  claim every order in @book.orders {
    result.has(order)
      == (order.filled < order.wanted and order.size.length <= @carriage.log.sections.size)
  }

  @book.orders.filter(order => order.missing() > 0 and order.size.length <= @carriage.log.length())
}

pub spec fn Mill.would_obey(self, step: Step) -> Bool {
  step.is_safe_on(@carriage) and @book.knows(step.cutting())
}

pub fn Mill.obey(edit self, step: Step) -> Outcome {
  // **Every safe step is obeyed, unless it names an order that isn't in the book, and no other
  // is.**
  claim succeeds == (old self).would_obey(step)
  claim if succeeds { step.is_done(old @carriage, @carriage, result) } else { self == old self }
  claim if succeeds { @has_delivered(result, step.cutting(), old self) }
  claim @book.last_id == old @book.last_id

  match step {
    :clamp(height) => @carriage.close_clamps(height)
    :unclamp => @carriage.open_clamps()
    :turn(quarters) => @carriage.turn(quarters)
    :blade(height) => @carriage.set_blade(height)
    :saw(cutting) => {
      named = @book.named(cutting)
      pass = @carriage.saw(named)
      proof named_orders_are_served(pass.piece, cutting, named, @book, @carriage)
      return :sawn(pass, @book.deliver(pass.piece, cutting))
    }
    :unload(cutting) => {
      named = @book.named(cutting)
      piece = @carriage.unload(named)
      proof named_orders_are_served(piece, cutting, named, @book, @carriage)
      return :unloaded(piece, @book.deliver(piece, cutting))
    }
  }

  :adjusted
}

// **The carriage is just as it was before the cut, and no order keeps a board from that cut.** No
// order is removed or brought back.
pub spec fn Mill.has_taken_back(self, before_cut: Mill, before_undo: Mill) -> Bool {
  identical(@carriage, before_cut.carriage)
    and @book.has_fills_of(before_cut.book)
    and @book.has_same_orders(before_undo.book)
}

// Takes back a cut, given the mill as it was just before it. The cut's boards are part of the log
// again, so they no longer count toward any order.
pub fn Mill.take_back(edit self, take before_cut: Mill) {
  proved require @book.follows(before_cut.book)
  claim @has_taken_back(old before_cut, old self)

  @book.restore_fills(before_cut.book)
  @carriage = before_cut.carriage
}

proof fn named_orders_are_served(
  piece: Piece,
  cutting: Cutting,
  named: [Order],
  book: OrderBook,
  carriage: Carriage,
) {
  require book.lists_named(named, cutting)
  require trimmer.is_trimmed_for(piece, carriage.log, carriage.up, named)
  claim is_trimmed_as_named(piece, cutting, book, carriage)
  claim book.can_take(piece.trimmed, cutting)

  prove every order in book.orders {
    if cutting.names(order.id) {
      trimmer.leaves_no_room(piece, carriage.log, carriage.up, order)
    }
  }
}
