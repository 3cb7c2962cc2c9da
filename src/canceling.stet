// Proves that canceling orders never gives a better plan, within the limits that README.md gives.
//
// Every pattern that's tried for the fewer orders is also tried for the whole book, and is worth at
// least as much to it. Nothing here is run.
part of planner

import ./mill { Outcome }
import ./orders { Cutting, Order, OrderBook }
import ./rehearsal { obeyed, Rehearsal, rehearse }

// **An order that's longer than the log makes no difference to a plan's worth.**
pub proof fn long_orders_change_nothing(one: Mill, other: Mill, may_trim: Bool) {
  require one.carriage == other.carriage and one.live_orders() == other.live_orders()
  require plan(one, may_trim) returns _, plan(other, may_trim) returns _
  require merit(one, plan(one, may_trim)) returns _, merit(other, plan(other, may_trim)) returns _
  claim merit(one, plan(one, may_trim)) == merit(other, plan(other, may_trim))

  more_shortlists_lose_nothing(one, other, may_trim)
  more_shortlists_lose_nothing(other, one, may_trim)
}

// **Canceling orders never gives a better plan,** if the live ones that are left were all among the
// five oldest, or just one is left.
pub proof fn canceling_gains_nothing(mill: Mill, fewer: Mill, may_trim: Bool) {
  require fewer.carriage == mill.carriage and fewer.book.is_part_of(mill.book)
  require fewer.live_orders().size <= 1
    or every order in fewer.live_orders() { mill.live_orders().first_items(5).has(order) }

  require plan(mill, may_trim) returns _, plan(fewer, may_trim) returns _
  require merit(fewer, plan(fewer, may_trim)) returns _, merit(mill, plan(mill, may_trim)) returns _
  claim merit(fewer, plan(fewer, may_trim)) <= merit(mill, plan(mill, may_trim))

  prove shortlist.is_oldest_first(mill.live_orders())
  prove shortlist.is_oldest_first(fewer.live_orders())
  prove every order in fewer.live_orders() { mill.live_orders().has(order) }
  prove every list in shortlist.all(fewer.live_orders()) {
    shortlist.all(mill.live_orders()).has(list)
  } by {
    shortlist.canceling_adds_none(fewer.live_orders(), mill.live_orders(), list)
  }

  more_shortlists_lose_nothing(mill, fewer, may_trim)
}

proof fn more_shortlists_lose_nothing(mill: Mill, fewer: Mill, may_trim: Bool) {
  require fewer.carriage == mill.carriage
  require every order in fewer.live_orders() { mill.book.orders.has(order) }
  require plan(mill, may_trim) returns _, plan(fewer, may_trim) returns _
  require merit(fewer, plan(fewer, may_trim)) returns _, merit(mill, plan(mill, may_trim)) returns _
  require every list in shortlist.all(fewer.live_orders()) {
    shortlist.all(mill.live_orders()).has(list)
  }

  claim merit(fewer, plan(fewer, may_trim)) <= merit(mill, plan(mill, may_trim))

  // The plan for the fewer orders is among the patterns that were tried for the whole book.
  prove every list in shortlist.all(fewer.live_orders()) {
    merit(fewer, beam.pattern_for(mill.carriage, list))
      <= merit(mill, beam.pattern_for(mill.carriage, list))
  } by {
    more_orders_fill_no_less(fewer, mill, beam.pattern_for(mill.carriage, list), [])
  }

  if may_trim {
    prove every list in shortlist.all(fewer.live_orders()) {
      merit(fewer, slicer.pattern_for(mill.carriage, list))
        <= merit(mill, slicer.pattern_for(mill.carriage, list))
    } by {
      more_orders_fill_no_less(fewer, mill, slicer.pattern_for(mill.carriage, list), list)
    }
  }
}

// ## One pattern, rehearsed for two books

// A pattern is worth at least as much to a book that has more live orders, so long as it trims
// every piece for the same ones.
proof fn more_orders_fill_no_less(fewer: Mill, mill: Mill, steps: [Step], named: [Order]) {
  require fewer.carriage == mill.carriage
  require every order in fewer.live_orders() { mill.book.orders.has(order) }
  require every order in named { fewer.live_orders().has(order) }
  require every step in steps { step.trims_for_just(named) }
  require merit(fewer, steps) returns _, merit(mill, steps) returns _
  claim merit(fewer, steps) <= merit(mill, steps)

  prove wants_less(fewer.book, mill.book, named, mill.carriage.log.sections.size)

  keeps_up(fewer, mill, steps, named, steps.size)
}

proof fn keeps_up(fewer: Mill, mill: Mill, steps: [Step], named: [Order], n: Int) {
  require fewer.carriage == mill.carriage
  require wants_less(fewer.book, mill.book, named, mill.carriage.log.sections.size)
  require every step in steps { step.trims_for_just(named) }
  require 0 <= n <= steps.size
  require every done in 0..n + 1 {
    rehearse.given(fewer, steps).reaches(done) and rehearse.given(mill, steps).reaches(done)
  }

  claim is_no_better(
    rehearse.given(fewer, steps).after(n).sawn,
    rehearse.given(mill, steps).after(n).sawn,
    named,
  )
  decreases n

  if n > 0 {
    keeps_up(fewer, mill, steps, named, n - 1)
    step_keeps_up(
      rehearse.given(fewer, steps).after(n - 1).sawn,
      rehearse.given(mill, steps).after(n - 1).sawn,
      steps[n - 1],
      named,
    )
  }
}

// Both have the same wood, and the named orders have had the same boards. The whole book stops in
// the same place, unless it has gained more cells.
spec fn is_no_better(fewer: Rehearsal, whole: Rehearsal, named: [Order]) -> Bool {
  identical(fewer.mill.carriage, whole.mill.carriage)
    and fewer.taken.size == whole.taken.size
    and (fewer.stop == whole.stop or fewer.stop.cells < whole.stop.cells)
    and wants_less(fewer.mill.book, whole.mill.book, named, whole.mill.carriage.log.sections.size)
}

spec fn wants_less(fewer: OrderBook, book: OrderBook, named: [Order], length: Int) -> Bool {
  opaque
  wants_no_more_than(fewer, book, length) and every order in fewer.orders {
    if any same in named { same.id == order.id } { book.orders.has(order) }
  }
}

// Each of the fewer orders that's open, and no longer than `length`, is in the book too, and is
// missing at least as many boards there.
spec fn wants_no_more_than(fewer: OrderBook, book: OrderBook, length: Int) -> Bool {
  every order in fewer.orders {
    if order.filled < order.wanted and order.size.length <= length {
      any same in book.orders {
        same.id == order.id
          and same.size == order.size
          and same.wanted - same.filled >= order.wanted - order.filled
      }
    }
  }
}

proof fn step_keeps_up(fewer: Rehearsal, whole: Rehearsal, step: Step, named: [Order]) {
  require is_no_better(fewer, whole, named) and step.trims_for_just(named)
  require fewer.after(step) returns _, whole.after(step) returns _
  claim is_no_better(fewer.after(step), whole.after(step), named)

  (one, one_outcome) = obeyed(fewer.mill, step)
  (other, other_outcome) = obeyed(whole.mill, step)

  cuts_the_same(fewer.mill, whole.mill, step)
  if step is :saw(_) | :unload(_) {
    delivery_keeps_up(
      fewer.mill.book,
      whole.mill.book,
      one.book,
      other.book,
      one_outcome,
      other_outcome.filled(),
      step.cutting(),
      named,
      whole.mill.carriage.log.sections.size,
    )
  }
}

// An order that takes an untrimmed board from another is at least as large, and leaves the other
// open.
proof fn delivery_keeps_up(
  fewer: OrderBook,
  book: OrderBook,
  fewer_after: OrderBook,
  book_after: OrderBook,
  outcome: Outcome,
  filled: Order?,
  cutting: Cutting,
  named: [Order],
  length: Int,
) {
  require wants_less(fewer, book, named, length) and cutting.names_just(named)
  require if outcome.board() is some(board) { board.size.length <= length }
  require fewer_after.has_gained(outcome.trimmed(), outcome.filled(), fewer.orders)
  require book_after.has_gained(outcome.trimmed(), filled, book.orders)
  require fewer.would_choose(outcome.filled(), outcome.board(), cutting)
  require book.would_choose(filled, outcome.board(), cutting)
  require every it in outcome.trimmed() { cutting.names(it.order) }
  claim wants_less(fewer_after, book_after, named, length)
  claim if outcome.filled() is some(order) {
    filled is some(other) and order.size.cells() <= other.size.cells()
  }
}

// Only the named orders make any difference to the wood.
proof fn cuts_the_same(one: Mill, other: Mill, step: Step) {
  require identical(one.carriage, other.carriage)
  require obeyed(one, step) returns _, obeyed(other, step) returns _
  require if step is :saw(_) | :unload(_)
      and one.book.named(step.cutting()) returns first
      and other.book.named(step.cutting()) returns second {
    first == second
  }

  claim identical(obeyed(one, step).0.carriage, obeyed(other, step).0.carriage)
  claim obeyed(one, step).1.trimmed() == obeyed(other, step).1.trimmed()
  claim obeyed(one, step).1.board() == obeyed(other, step).1.board()
}
