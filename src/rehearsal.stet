// Follows a pattern on a copy of the mill, to find what it's worth to the whole order book.
import ./area { Area }
import ./mill { Mill, Outcome, Step }
import ./orders { Cutting, Order, OrderBook }
import ./score { Score }
import ./survey

// The mill as some steps leave it, and where they could have stopped with the same boards.
data Rehearsal { mill: Mill, steps: Int = 0, stop: Stop }

// How things stood after the last cut that gave an order a board, or at the start if none did.
data Stop { steps: Int = 0, cells: Int = 0, wood: Area }

// What a pattern's useful part really does for the whole book. This is the score that a plan is
// picked by, and that the claims about plans compare.
pub fn merit(mill: Mill, steps: [Step]) -> Score {
  stop = rehearse(mill, steps)
  solid_left = survey.solid_places(mill.carriage.log).count_in(stop.wood)
  Score(stop.cells, solid_left, effort: stop.steps)
}

// A pattern as far as its last cut that gives an order a board. A search can go further than that,
// since a pass that's only meant to clear the way may fill an order early.
pub fn useful_part(mill: Mill, steps: [Step]) -> List<Step> {
  claim steps.starts_with(result)
  claim if merit(mill, steps) returns _ {
    merit(mill, result) returns _ and merit(mill, result) == merit(mill, steps)
  }

  claim if not result.is_empty() { ends_with_a_board(mill, result) }

  count = rehearse(mill, steps).steps
  proof stop_was_reached(mill, steps, steps.size)
  proof prefix_stops_alike(mill, steps, count)
  if count > 0 {
    proof prefix_stops_alike(mill, steps, count - 1)
  }

  copy steps[..count]
}

fn rehearse(mill: Mill, steps: [Step]) -> Stop {
  var sawn = Rehearsal { mill, stop: Stop { wood: mill.carriage.wood } }
  for step in steps { sawn = sawn.after(step) }
  sawn.stop
}

fn Rehearsal.after(take self, step: Step) -> Rehearsal {
  (mill, outcome) = obeyed(take @mill, step)
  (steps, cells) = (@steps + 1, @stop.cells + outcome.ordered_cells())
  stop = if cells > @stop.cells { Stop { steps, cells, wood: mill.carriage.wood } } else { @stop }
  Rehearsal { mill, steps, stop }
}

fn obeyed(take mill: Mill, step: Step) -> (Mill, Outcome) {
  claim result.0.book.has_gained(result.1.trimmed(), result.1.filled(), (old mill).book.orders)
  claim (old mill).book.would_choose(result.1.filled(), result.1.board(), step.cutting())
  claim every it in result.1.trimmed() { step.cutting().names(it.order) }
  claim result.0.carriage.log == (old mill).carriage.log
  claim if result.1.board() is some(board) {
    board.size.length <= result.0.carriage.log.sections.size
  }

  claim if step is not :saw(_) | :unload(_) {
    result.0.book == (old mill).book and result.1 is :adjusted
  }

  outcome = mill.obey(step) catch refusal { panic("a planned step was refused: {refusal.name}") }
  (mill, outcome)
}

// The stop after `n` steps was first reached at its own last step, which gained cells.
proof fn stop_was_reached(mill: Mill, steps: [Step], n: Int) {
  require 0 <= n <= steps.size
  require every done in 0..n + 1 { rehearse.given(mill, steps).reaches(done) }

  spec stop = rehearse.given(mill, steps).after(n).sawn.stop
  claim rehearse.given(mill, steps).after(n).sawn.steps == n
  claim 0 <= stop.steps <= n and rehearse.given(mill, steps).after(stop.steps).sawn.stop == stop
  claim stop.steps == 0
    or rehearse.given(mill, steps).after(stop.steps - 1).sawn.stop.cells < stop.cells

  decreases n

  if n > 0 { stop_was_reached(mill, steps, n - 1) }
}

proof fn prefix_stops_alike(mill: Mill, steps: [Step], n: Int) {
  require 0 <= n <= steps.size
  require every done in 0..n + 1 { rehearse.given(mill, steps).reaches(done) }
  claim rehearse(mill, steps[..n]) returns _
  claim rehearse(mill, steps[..n]) == rehearse.given(mill, steps).after(n).sawn.stop

  prove every done in 0..n + 1 {
    rehearse.given(mill, steps[..n]).reaches(done)
      and identical(
        rehearse.given(mill, steps[..n]).after(done).sawn,
        rehearse.given(mill, steps).after(done).sawn,
      )
  }
}

// Without the last step, the orders would get fewer cells.
pub spec fn ends_with_a_board(mill: Mill, steps: [Step]) -> Bool {
  not steps.is_empty()
    and rehearse(mill, steps[..steps.size - 1]) returns _
    and rehearse(mill, steps) returns _
    and rehearse(mill, steps[..steps.size - 1]).cells < rehearse(mill, steps).cells
}

// If the step gives a piece, it names all of these orders by their numbers, and no others.
pub spec fn trims_for_just(step: Step, named: [Order]) -> Bool {
  match step {
    :saw(cutting) | :unload(cutting) => names_just(cutting, named)
    :clamp(_) | :unclamp | :turn(_) | :blade(_) => true
  }
}

spec fn names_just(cutting: Cutting, named: [Order]) -> Bool {
  :trim(ids) = cutting else return named.is_empty()
  not ids.is_empty()
    and (every id in ids { is_named(id, named) })
    and every order in named { ids.has(order.id) }
}

spec fn is_named(id: Int, named: [Order]) -> Bool {
  any order in named { order.id == id }
}

// A pattern is worth at least as much to a book that has more live orders, so long as it trims
// every piece for the same ones.
pub proof fn more_orders_fill_no_less(fewer: Mill, mill: Mill, steps: [Step], named: [Order]) {
  require fewer.carriage == mill.carriage
  require every order in fewer.live_orders() { mill.book.orders.has(order) }
  require every order in named { fewer.live_orders().has(order) }
  require every step in steps { trims_for_just(step, named) }
  require merit(fewer, steps) returns _, merit(mill, steps) returns _
  claim merit(fewer, steps) <= merit(mill, steps)

  prove wants_less(fewer.book, mill.book, named, mill.carriage.log.sections.size)

  keeps_up(fewer, mill, steps, named, steps.size)
}

proof fn keeps_up(fewer: Mill, mill: Mill, steps: [Step], named: [Order], n: Int) {
  require fewer.carriage == mill.carriage
  require wants_less(fewer.book, mill.book, named, mill.carriage.log.sections.size)
  require every step in steps { trims_for_just(step, named) }
  require 0 <= n <= steps.size
  require every done in 0..n + 1 {
    rehearse.given(fewer, steps).reaches(done) and rehearse.given(mill, steps).reaches(done)
  }

  claim is_no_better(
    rehearse.given(fewer, steps).after(n).sawn,
    rehearse.given(mill, steps).after(n).sawn,
    named,
  )
  decreases n

  if n > 0 {
    keeps_up(fewer, mill, steps, named, n - 1)
    step_keeps_up(
      rehearse.given(fewer, steps).after(n - 1).sawn,
      rehearse.given(mill, steps).after(n - 1).sawn,
      steps[n - 1],
      named,
    )
  }
}

// Both have the same wood, and the named orders have had the same boards. The whole book stops in
// the same place, unless it has gained more cells.
spec fn is_no_better(fewer: Rehearsal, whole: Rehearsal, named: [Order]) -> Bool {
  identical(fewer.mill.carriage, whole.mill.carriage)
    and fewer.steps == whole.steps
    and (fewer.stop == whole.stop or fewer.stop.cells < whole.stop.cells)
    and wants_less(fewer.mill.book, whole.mill.book, named, whole.mill.carriage.log.sections.size)
}

spec fn wants_less(fewer: OrderBook, book: OrderBook, named: [Order], length: Int) -> Bool {
  opaque
  fewer.wants_no_more_than(book, length) and every order in fewer.orders {
    if is_named(order.id, named) { book.orders.has(order) }
  }
}

proof fn step_keeps_up(fewer: Rehearsal, whole: Rehearsal, step: Step, named: [Order]) {
  require is_no_better(fewer, whole, named) and trims_for_just(step, named)
  require fewer.after(step) returns _, whole.after(step) returns _
  claim is_no_better(fewer.after(step), whole.after(step), named)

  (one, one_outcome) = obeyed(fewer.mill, step)
  (other, other_outcome) = obeyed(whole.mill, step)

  cuts_the_same(fewer.mill, whole.mill, step)
  if step is :saw(_) | :unload(_) {
    delivery_keeps_up(
      fewer.mill.book,
      whole.mill.book,
      one.book,
      other.book,
      one_outcome,
      other_outcome.filled(),
      step.cutting(),
      named,
      whole.mill.carriage.log.sections.size,
    )
  }
}

// An order that takes an untrimmed board from another is at least as large, and leaves the other
// open.
proof fn delivery_keeps_up(
  fewer: OrderBook,
  book: OrderBook,
  fewer_after: OrderBook,
  book_after: OrderBook,
  outcome: Outcome,
  filled: Order?,
  cutting: Cutting,
  named: [Order],
  length: Int,
) {
  require wants_less(fewer, book, named, length) and names_just(cutting, named)
  require if outcome.board() is some(board) { board.size.length <= length }
  require fewer_after.has_gained(outcome.trimmed(), outcome.filled(), fewer.orders)
  require book_after.has_gained(outcome.trimmed(), filled, book.orders)
  require fewer.would_choose(outcome.filled(), outcome.board(), cutting)
  require book.would_choose(filled, outcome.board(), cutting)
  require every it in outcome.trimmed() { cutting.names(it.order) }
  claim wants_less(fewer_after, book_after, named, length)
  claim if outcome.filled() is some(order) {
    filled is some(other) and order.size.cells() <= other.size.cells()
  }
}

// Only the named orders make any difference to the wood.
proof fn cuts_the_same(one: Mill, other: Mill, step: Step) {
  require identical(one.carriage, other.carriage)
  require obeyed(one, step) returns _, obeyed(other, step) returns _
  require if step is :saw(_) | :unload(_)
      and one.book.named(step.cutting()) returns first
      and other.book.named(step.cutting()) returns second {
    first == second
  }

  claim identical(obeyed(one, step).0.carriage, obeyed(other, step).0.carriage)
  claim obeyed(one, step).1.trimmed() == obeyed(other, step).1.trimmed()
  claim obeyed(one, step).1.board() == obeyed(other, step).1.board()
}
