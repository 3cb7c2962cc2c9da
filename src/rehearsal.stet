// Follows a pattern on a copy of the mill, to find what it's worth to the whole order book.
import ./mill { Mill, Outcome, Step }
import ./orders { Cutting, Order, OrderBook }
import ./survey

// The mill as some steps leave it, and the ordered cells that they filled.
data Rehearsal { mill: Mill, cells: Int = 0 }

// The ordered cells that some steps fill, then the solid wood that they leave, and then how few
// they are.
pub fn merit(mill: Mill, steps: [Step]) -> (Int, Int, Int) {
  var sawn = Rehearsal { mill }
  for step in steps { sawn = sawn.after(step) }

  carriage = sawn.mill.carriage
  (sawn.cells, survey.solid_places(carriage.log).count_in(carriage.wood), -steps.size)
}

fn Rehearsal.after(take self, step: Step) -> Rehearsal {
  (mill, outcome) = obeyed(take @mill, step)
  Rehearsal { mill, cells: @cells + outcome.ordered_cells() }
}

fn obeyed(take mill: Mill, step: Step) -> (Mill, Outcome) {
  claim result.0.book.has_gained(result.1.trimmed(), result.1.filled(), (old mill).book.orders)
  claim (old mill).book.would_choose(result.1.filled(), result.1.board(), step.cutting())
  claim every it in result.1.trimmed() { step.cutting().names(it.order) }
  claim result.0.carriage.log == (old mill).carriage.log
  claim if result.1.board() is some(board) {
    board.size.length <= result.0.carriage.log.sections.size
  }

  claim if step is not :saw(_) | :unload(_) {
    result.0.book == (old mill).book and result.1 is :adjusted
  }

  outcome = mill.obey(step) catch refusal { panic("a planned step was refused: {refusal.name}") }
  (mill, outcome)
}

// If the step gives a piece, it names all of these orders by their numbers, and no others.
pub spec fn trims_for_just(step: Step, named: [Order]) -> Bool {
  match step {
    :saw(cutting) | :unload(cutting) => names_just(cutting, named)
    :clamp(_) | :unclamp | :turn(_) | :blade(_) => true
  }
}

spec fn names_just(cutting: Cutting, named: [Order]) -> Bool {
  :trim(ids) = cutting else return named.is_empty()
  not ids.is_empty()
    and (every id in ids { is_named(id, named) })
    and every order in named { ids.has(order.id) }
}

spec fn is_named(id: Int, named: [Order]) -> Bool {
  any order in named { order.id == id }
}

// A pattern is worth at least as much to a book that has more live orders, so long as it trims
// every piece for the same ones.
pub proof fn more_orders_fill_no_less(fewer: Mill, mill: Mill, steps: [Step], named: [Order]) {
  require fewer.carriage == mill.carriage
  require every order in fewer.live_orders() { mill.book.orders.has(order) }
  require every order in named { fewer.live_orders().has(order) }
  require every step in steps { trims_for_just(step, named) }
  require merit(fewer, steps) returns _, merit(mill, steps) returns _
  claim merit(fewer, steps) <= merit(mill, steps)

  prove wants_less(fewer.book, mill.book, named, mill.carriage.log.sections.size)

  keeps_up(fewer, mill, steps, named, steps.size)
}

proof fn keeps_up(fewer: Mill, mill: Mill, steps: [Step], named: [Order], n: Int) {
  require fewer.carriage == mill.carriage
  require wants_less(fewer.book, mill.book, named, mill.carriage.log.sections.size)
  require every step in steps { trims_for_just(step, named) }
  require 0 <= n <= steps.size
  require every done in 0..n + 1 {
    merit.given(fewer, steps).reaches(done) and merit.given(mill, steps).reaches(done)
  }

  claim is_no_better(
    merit.given(fewer, steps).after(n).sawn,
    merit.given(mill, steps).after(n).sawn,
    named,
  )
  decreases n

  if n > 0 {
    keeps_up(fewer, mill, steps, named, n - 1)
    step_keeps_up(
      merit.given(fewer, steps).after(n - 1).sawn,
      merit.given(mill, steps).after(n - 1).sawn,
      steps[n - 1],
      named,
    )
  }
}

// Both have the same wood, and the named orders have had the same boards.
spec fn is_no_better(fewer: Rehearsal, whole: Rehearsal, named: [Order]) -> Bool {
  identical(fewer.mill.carriage, whole.mill.carriage)
    and fewer.cells <= whole.cells
    and wants_less(fewer.mill.book, whole.mill.book, named, whole.mill.carriage.log.sections.size)
}

spec fn wants_less(fewer: OrderBook, book: OrderBook, named: [Order], length: Int) -> Bool {
  opaque
  fewer.wants_no_more_than(book, length) and every order in fewer.orders {
    if is_named(order.id, named) { book.orders.has(order) }
  }
}

proof fn step_keeps_up(fewer: Rehearsal, whole: Rehearsal, step: Step, named: [Order]) {
  require is_no_better(fewer, whole, named) and trims_for_just(step, named)
  require fewer.after(step) returns _, whole.after(step) returns _
  claim is_no_better(fewer.after(step), whole.after(step), named)

  (one, one_outcome) = obeyed(fewer.mill, step)
  (other, other_outcome) = obeyed(whole.mill, step)

  cuts_the_same(fewer.mill, whole.mill, step)
  if step is :saw(_) | :unload(_) {
    delivery_keeps_up(
      fewer.mill.book,
      whole.mill.book,
      one.book,
      other.book,
      one_outcome,
      other_outcome.filled(),
      step.cutting(),
      named,
      whole.mill.carriage.log.sections.size,
    )
  }
}

// An order that takes an untrimmed board from another is at least as large, and leaves the other
// open.
proof fn delivery_keeps_up(
  fewer: OrderBook,
  book: OrderBook,
  fewer_after: OrderBook,
  book_after: OrderBook,
  outcome: Outcome,
  filled: Order?,
  cutting: Cutting,
  named: [Order],
  length: Int,
) {
  require wants_less(fewer, book, named, length) and names_just(cutting, named)
  require if outcome.board() is some(board) { board.size.length <= length }
  require fewer_after.has_gained(outcome.trimmed(), outcome.filled(), fewer.orders)
  require book_after.has_gained(outcome.trimmed(), filled, book.orders)
  require fewer.would_choose(outcome.filled(), outcome.board(), cutting)
  require book.would_choose(filled, outcome.board(), cutting)
  require every it in outcome.trimmed() { cutting.names(it.order) }
  claim wants_less(fewer_after, book_after, named, length)
  claim if outcome.filled() is some(order) {
    filled is some(other) and order.size.cells() <= other.size.cells()
  }
}

// Only the named orders make any difference to the wood.
proof fn cuts_the_same(one: Mill, other: Mill, step: Step) {
  require identical(one.carriage, other.carriage)
  require obeyed(one, step) returns _, obeyed(other, step) returns _
  require if step is :saw(_) | :unload(_)
      and one.book.named(step.cutting()) returns first
      and other.book.named(step.cutting()) returns second {
    first == second
  }

  claim identical(obeyed(one, step).0.carriage, obeyed(other, step).0.carriage)
  claim obeyed(one, step).1.trimmed() == obeyed(other, step).1.trimmed()
  claim obeyed(one, step).1.board() == obeyed(other, step).1.board()
}
