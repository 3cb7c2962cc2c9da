// Proposes cuts that fill as many ordered cells as it can, and then leave the most solid wood.
//
// One more order can lead a search astray, so the beam search is run for each shortlist of the live
// orders, and the plan is the pattern that does the most for the whole book. If the plan may trim,
// the slicer adds a second pattern for each shortlist.
import ./beam
import ./mill { Mill, Step }
import ./rehearsal { merit, useful_part }
import ./shortlist
import ./slicer

pub fn plan(mill: Mill, may_trim: Bool = false) -> List<Step> {
  // **A plan's last step gives an order a board.**
  claim result.is_empty() or rehearsal.ends_with_a_board(mill, result)

  claim any orders in shortlist.all(mill.live_orders()) {
    result == useful_part(mill, beam.pattern_for(mill.carriage, orders))
      or (may_trim and result == useful_part(mill, slicer.pattern_for(mill.carriage, orders)))
  }

  claim every orders in shortlist.all(mill.live_orders()) {
    merit(mill, beam.pattern_for(mill.carriage, orders)) <= merit(mill, result)
  }

  claim if may_trim {
    every orders in shortlist.all(mill.live_orders()) {
      merit(mill, slicer.pattern_for(mill.carriage, orders)) <= merit(mill, result)
    }
  }

  // Each of those patterns has been found and tried.
  claim every orders in shortlist.all(mill.live_orders()) {
    beam.pattern_for(mill.carriage, orders) returns _
      and merit(mill, beam.pattern_for(mill.carriage, orders)) returns _
  }

  claim if may_trim {
    every orders in shortlist.all(mill.live_orders()) {
      slicer.pattern_for(mill.carriage, orders) returns _
        and merit(mill, slicer.pattern_for(mill.carriage, orders)) returns _
    }
  }

  lists = shortlist.all(mill.live_orders())
  plain = best_of(mill, lists.map(orders => beam.pattern_for(mill.carriage, orders)))
  if not may_trim { return useful_part(mill, plain) }

  trimmed = best_of(mill, lists.map(orders => slicer.pattern_for(mill.carriage, orders)))
  useful_part(mill, if merit(mill, trimmed) > merit(mill, plain) { trimmed } else { plain })
}

fn best_of(mill: Mill, patterns: [List<Step>]) -> List<Step> {
  claim patterns.has(result)
  claim every steps in patterns { merit(mill, steps) returns _ }
  claim every steps in patterns { merit(mill, steps) <= merit(mill, result) }

  merits = patterns.map(steps => merit(mill, steps))
  patterns[merits.find_max_by(it => it) else panic("there's always a shortlist")]
}

// **Trimming never gives a worse plan.**
pub proof fn trimming_loses_nothing(mill: Mill) {
  require plan(mill, false) returns _, plan(mill, true) returns _
  require merit(mill, plan(mill, false)) returns _, merit(mill, plan(mill, true)) returns _
  claim merit(mill, plan(mill, false)) <= merit(mill, plan(mill, true))
}

// **An order that's longer than the log makes no difference to a plan's worth.**
pub proof fn long_orders_change_nothing(one: Mill, other: Mill, may_trim: Bool) {
  require one.carriage == other.carriage and one.live_orders() == other.live_orders()
  require plan(one, may_trim) returns _, plan(other, may_trim) returns _
  require merit(one, plan(one, may_trim)) returns _, merit(other, plan(other, may_trim)) returns _
  claim merit(one, plan(one, may_trim)) == merit(other, plan(other, may_trim))

  more_shortlists_lose_nothing(one, other, may_trim)
  more_shortlists_lose_nothing(other, one, may_trim)
}

// **Canceling orders never gives a better plan,** if the live ones that are left were all among the
// five oldest, or just one is left.
pub proof fn canceling_gains_nothing(mill: Mill, fewer: Mill, may_trim: Bool) {
  require fewer.carriage == mill.carriage and fewer.book.is_part_of(mill.book)
  require fewer.live_orders().size <= 1
    or every order in fewer.live_orders() { mill.live_orders().first_items(5).has(order) }

  require plan(mill, may_trim) returns _, plan(fewer, may_trim) returns _
  require merit(fewer, plan(fewer, may_trim)) returns _, merit(mill, plan(mill, may_trim)) returns _
  claim merit(fewer, plan(fewer, may_trim)) <= merit(mill, plan(mill, may_trim))

  prove shortlist.is_oldest_first(mill.live_orders())
  prove shortlist.is_oldest_first(fewer.live_orders())
  prove every order in fewer.live_orders() { mill.live_orders().has(order) }
  prove every list in shortlist.all(fewer.live_orders()) {
    shortlist.all(mill.live_orders()).has(list)
  } by {
    shortlist.canceling_adds_none(fewer.live_orders(), mill.live_orders(), list)
  }

  more_shortlists_lose_nothing(mill, fewer, may_trim)
}

proof fn more_shortlists_lose_nothing(mill: Mill, fewer: Mill, may_trim: Bool) {
  require fewer.carriage == mill.carriage
  require every order in fewer.live_orders() { mill.book.orders.has(order) }
  require plan(mill, may_trim) returns _, plan(fewer, may_trim) returns _
  require merit(fewer, plan(fewer, may_trim)) returns _, merit(mill, plan(mill, may_trim)) returns _
  require every list in shortlist.all(fewer.live_orders()) {
    shortlist.all(mill.live_orders()).has(list)
  }

  claim merit(fewer, plan(fewer, may_trim)) <= merit(mill, plan(mill, may_trim))

  // The plan for the fewer orders is among the patterns that were tried for the whole book.
  prove every list in shortlist.all(fewer.live_orders()) {
    merit(fewer, beam.pattern_for(mill.carriage, list))
      <= merit(mill, beam.pattern_for(mill.carriage, list))
  } by {
    rehearsal.more_orders_fill_no_less(fewer, mill, beam.pattern_for(mill.carriage, list), [])
  }

  if may_trim {
    prove every list in shortlist.all(fewer.live_orders()) {
      merit(fewer, slicer.pattern_for(mill.carriage, list))
        <= merit(mill, slicer.pattern_for(mill.carriage, list))
    } by {
      rehearsal.more_orders_fill_no_less(fewer, mill, slicer.pattern_for(mill.carriage, list), list)
    }
  }
}
