// Proposes cuts that fill as many ordered cells as it can, and then leave the most solid wood.
//
// One more order can lead a search astray, so the beam search is run for each shortlist of the live
// orders, and the plan is the pattern that does the most for the whole book. If the plan may trim,
// the slicer adds a second pattern for each shortlist. canceling.stet proves what that guarantees.
part canceling

import ./beam
import ./mill { Mill, Step }
import ./rehearsal { merit, useful_part }
import ./shortlist
import ./slicer

pub fn plan(mill: Mill, may_trim: Bool = false) -> List<Step> {
  // **A plan's last step gives an order a board.**
  claim result.is_empty() or rehearsal.ends_with_a_board(mill, result)

  claim any orders in shortlist.all(mill.live_orders()) {
    result == useful_part(mill, beam.pattern_for(mill.carriage, orders))
      or (may_trim and result == useful_part(mill, slicer.pattern_for(mill.carriage, orders)))
  }

  claim every orders in shortlist.all(mill.live_orders()) {
    merit(mill, beam.pattern_for(mill.carriage, orders)) <= merit(mill, result)
  }

  claim if may_trim {
    every orders in shortlist.all(mill.live_orders()) {
      merit(mill, slicer.pattern_for(mill.carriage, orders)) <= merit(mill, result)
    }
  }

  // Each of those patterns has been found and tried.
  claim every orders in shortlist.all(mill.live_orders()) {
    beam.pattern_for(mill.carriage, orders) returns _
      and merit(mill, beam.pattern_for(mill.carriage, orders)) returns _
  }

  claim if may_trim {
    every orders in shortlist.all(mill.live_orders()) {
      slicer.pattern_for(mill.carriage, orders) returns _
        and merit(mill, slicer.pattern_for(mill.carriage, orders)) returns _
    }
  }

  lists = shortlist.all(mill.live_orders())
  plain = best_of(mill, lists.map(orders => beam.pattern_for(mill.carriage, orders)))
  if not may_trim { return useful_part(mill, plain) }

  trimmed = best_of(mill, lists.map(orders => slicer.pattern_for(mill.carriage, orders)))
  useful_part(mill, if merit(mill, trimmed) > merit(mill, plain) { trimmed } else { plain })
}

fn best_of(mill: Mill, patterns: [List<Step>]) -> List<Step> {
  claim patterns.has(result)
  claim every steps in patterns { merit(mill, steps) returns _ }
  claim every steps in patterns { merit(mill, steps) <= merit(mill, result) }

  merits = patterns.map(steps => merit(mill, steps))
  patterns[merits.find_max_by(it => it) else panic("there's always a shortlist")]
}

// **Trimming never gives a worse plan.**
pub proof fn trimming_loses_nothing(mill: Mill) {
  require plan(mill, false) returns _, plan(mill, true) returns _
  require merit(mill, plan(mill, false)) returns _, merit(mill, plan(mill, true)) returns _
  claim merit(mill, plan(mill, false)) <= merit(mill, plan(mill, true))
}
