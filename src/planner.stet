// Proposes cuts that fill as many ordered cells as it can, and then leave the most solid wood.
//
// It's a beam search that takes one board at a time from any side of the wood. Each draft is sawn
// on a copy of the mill, so the estimates here can make a plan worse, but can't make it wrong.
//
// One more order can lead that search astray, so it's run for each shortlist of the live orders,
// and the plan is the pattern that does the most for the whole book. If the plan may trim, the
// slicer adds a second pattern for each shortlist.
import ./area { Area, Side }
import ./carriage { Carriage, lowest_blade }
import ./cut { Cut }
import ./mill { Mill, Step }
import ./orders { Order }
import ./rehearsal { merit, useful_part }
import ./shortlist
import ./slicer
import ./survey { Places, Room }

// An open order, with the room for its board when it's flat and when it's on edge.
data Demand { order: Int, rooms: List<Room> }

// The demands are sorted with the widest board first.
type Search { solid: Places, demands: List<Demand> }

// Some steps, and the mill as they leave it.
type Draft { mill: Mill, steps: List<Step> = [] }
  claim every step in @steps { step.cutting() is :whole }

// A cut in one of the beam's drafts, with estimates of what it would leave.
data Candidate { draft: Int, cut: Cut, rest: Area, filled: Int, rank: (Int, Int, Int) }

pub fn plan(mill: Mill, may_trim: Bool = false) -> List<Step> {
  // **A plan's last step gives an order a board.**
  claim result.is_empty() or rehearsal.ends_with_a_board(mill, result)

  claim any orders in shortlist.all(mill.live_orders()) {
    result == useful_part(mill, pattern_for(mill.carriage, orders))
      or (may_trim and result == useful_part(mill, trimmed_pattern_for(mill.carriage, orders)))
  }

  claim every orders in shortlist.all(mill.live_orders()) {
    merit(mill, pattern_for(mill.carriage, orders)) <= merit(mill, result)
  }

  claim if may_trim {
    every orders in shortlist.all(mill.live_orders()) {
      merit(mill, trimmed_pattern_for(mill.carriage, orders)) <= merit(mill, result)
    }
  }

  // Each of those patterns has been found and tried.
  claim every orders in shortlist.all(mill.live_orders()) {
    pattern_for(mill.carriage, orders) returns _
      and merit(mill, pattern_for(mill.carriage, orders)) returns _
  }

  claim if may_trim {
    every orders in shortlist.all(mill.live_orders()) {
      trimmed_pattern_for(mill.carriage, orders) returns _
        and merit(mill, trimmed_pattern_for(mill.carriage, orders)) returns _
    }
  }

  lists = shortlist.all(mill.live_orders())
  plain = best_of(mill, lists.map(orders => pattern_for(mill.carriage, orders)))
  if not may_trim { return useful_part(mill, plain) }

  trimmed = best_of(mill, lists.map(orders => trimmed_pattern_for(mill.carriage, orders)))
  useful_part(mill, if merit(mill, trimmed) > merit(mill, plain) { trimmed } else { plain })
}

fn best_of(mill: Mill, patterns: [List<Step>]) -> List<Step> {
  claim patterns.has(result)
  claim every steps in patterns { merit(mill, steps) returns _ }
  claim every steps in patterns { merit(mill, steps) <= merit(mill, result) }

  merits = patterns.map(steps => merit(mill, steps))
  patterns[merits.find_max_by(it => it) else panic("there's always a shortlist")]
}

// **Trimming never gives a worse plan.**
pub proof fn trimming_loses_nothing(mill: Mill) {
  require plan(mill, false) returns _, plan(mill, true) returns _
  require merit(mill, plan(mill, false)) returns _, merit(mill, plan(mill, true)) returns _
  claim merit(mill, plan(mill, false)) <= merit(mill, plan(mill, true))
}

// **An order that's longer than the log makes no difference to a plan's worth.**
pub proof fn long_orders_change_nothing(one: Mill, other: Mill, may_trim: Bool) {
  require one.carriage == other.carriage and one.live_orders() == other.live_orders()
  require plan(one, may_trim) returns _, plan(other, may_trim) returns _
  require merit(one, plan(one, may_trim)) returns _, merit(other, plan(other, may_trim)) returns _
  claim merit(one, plan(one, may_trim)) == merit(other, plan(other, may_trim))

  more_shortlists_lose_nothing(one, other, may_trim)
  more_shortlists_lose_nothing(other, one, may_trim)
}

// **Canceling orders never gives a better plan,** if the live ones that are left were all among the
// five oldest, or just one is left.
pub proof fn canceling_gains_nothing(mill: Mill, fewer: Mill, may_trim: Bool) {
  require fewer.carriage == mill.carriage and fewer.book.is_part_of(mill.book)
  require fewer.live_orders().size <= 1
    or every order in fewer.live_orders() { mill.live_orders().first_items(5).has(order) }

  require plan(mill, may_trim) returns _, plan(fewer, may_trim) returns _
  require merit(fewer, plan(fewer, may_trim)) returns _, merit(mill, plan(mill, may_trim)) returns _
  claim merit(fewer, plan(fewer, may_trim)) <= merit(mill, plan(mill, may_trim))

  prove shortlist.is_oldest_first(mill.live_orders())
  prove shortlist.is_oldest_first(fewer.live_orders())
  prove every order in fewer.live_orders() { mill.live_orders().has(order) }
  prove every list in shortlist.all(fewer.live_orders()) {
    shortlist.all(mill.live_orders()).has(list)
  } by {
    shortlist.canceling_adds_none(fewer.live_orders(), mill.live_orders(), list)
  }

  more_shortlists_lose_nothing(mill, fewer, may_trim)
}

proof fn more_shortlists_lose_nothing(mill: Mill, fewer: Mill, may_trim: Bool) {
  require fewer.carriage == mill.carriage
  require every order in fewer.live_orders() { mill.book.orders.has(order) }
  require plan(mill, may_trim) returns _, plan(fewer, may_trim) returns _
  require merit(fewer, plan(fewer, may_trim)) returns _, merit(mill, plan(mill, may_trim)) returns _
  require every list in shortlist.all(fewer.live_orders()) {
    shortlist.all(mill.live_orders()).has(list)
  }

  claim merit(fewer, plan(fewer, may_trim)) <= merit(mill, plan(mill, may_trim))

  // The plan for the fewer orders is among the patterns that were tried for the whole book.
  prove every list in shortlist.all(fewer.live_orders()) {
    merit(fewer, pattern_for(mill.carriage, list)) <= merit(mill, pattern_for(mill.carriage, list))
  } by {
    rehearsal.more_orders_fill_no_less(fewer, mill, pattern_for(mill.carriage, list), [])
  }

  if may_trim {
    prove every list in shortlist.all(fewer.live_orders()) {
      merit(fewer, trimmed_pattern_for(mill.carriage, list))
        <= merit(mill, trimmed_pattern_for(mill.carriage, list))
    } by {
      rehearsal.more_orders_fill_no_less(
        fewer,
        mill,
        trimmed_pattern_for(mill.carriage, list),
        list,
      )
    }
  }
}

// ## Searching for one shortlist

// The search sees nothing of the book but these orders, so it gives the same steps for them
// whatever else is on order.
fn pattern_for(carriage: Carriage, orders: [Order]) -> List<Step> {
  claim every step in result { rehearsal.trims_for_just(step, []) }

  var mill = Mill { carriage }
  for order in orders {
    _ = mill.book.add(order.missing(), order.size) catch _ { panic("they all came from one book") }
  }

  search = Search(mill)
  var best = Draft { mill }, beam: List<Draft> = [Draft { mill }]
  while not beam.is_empty() {
    beam = search.advance(beam)
    for draft in beam {
      if search.merit(draft) > search.merit(best) { best = draft }
    }
  }

  best.steps
}

fn Search.new(mill: Mill) -> Search {
  solid = survey.solid_places(mill.carriage.log)
  var demands = List<Demand>()
  for index, order in mill.book.orders {
    size = order.size
    var rooms: List<Room> = [Room(solid, size.width, size.thickness)]
    if size.width != size.thickness { rooms.push(Room(solid, size.thickness, size.width)) }
    demands.push(Demand { order: index, rooms })
  }

  demands.sort_by(demand => -max(demand.rooms[0].across, demand.rooms[0].upward))
  Search { solid, demands }
}

// The work for each draft grows with the square of the orders, so a long list gets a narrower beam.
fn Search.beam_width(self) -> Int {
  if @demands.size <= 10 { 64 } else { 640 / @demands.size }
}

fn Search.merit(self, draft: Draft) -> (Int, Int, Int) {
  (draft.filled(), @solid.count_in(draft.mill.carriage.wood), -draft.steps.size)
}

// The most promising drafts that fill more than one of these does.
fn Search.advance(self, beam: [Draft]) -> List<Draft> {
  var candidates = List<Candidate>()
  for index, draft in beam {
    invariant every candidate in candidates { candidate.has_wood_in(beam) }

    candidates.append(@candidates(index, draft))
  }

  candidates.sort_by(candidate => candidate.rank)

  // The same boards can be taken in many orders, which would otherwise crowd out everything else.
  var next = List<Draft>(), seen = Set<(Area, Int)>()
  for candidate in candidates {
    if next.size == @beam_width() { break }
    if seen.has((candidate.rest, candidate.filled)) { continue }
    var draft = beam[candidate.draft]
    draft.cut_out(candidate.cut)
    if draft.filled() > beam[candidate.draft].filled() {
      seen.add((candidate.rest, candidate.filled))
      next.push(draft)
    }
  }

  next
}

fn Draft.filled(self) -> Int {
  @mill.book.orders.sum(order => order.filled * order.size.cells())
}

fn Draft.cut_out(edit self, cut: Cut) {
  proved require not @mill.carriage.is_empty()

  @steps.append(cut.make(edit @mill))
}

spec fn Candidate.has_wood_in(self, beam: [Draft]) -> Bool {
  0 <= @draft < beam.size and not beam[@draft].mill.carriage.is_empty()
}

// Each wanted board, from as near to each side as it fits.
fn Search.candidates(self, index: Int, draft: Draft) -> List<Candidate> {
  claim every candidate in result {
    candidate.draft == index and not draft.mill.carriage.is_empty()
  }

  wood = draft.mill.carriage.wood
  filled_before = draft.filled()
  var candidates = List<Candidate>()
  for demand in @demands {
    order = draft.mill.book.orders[demand.order]
    if order.missing() == 0 { continue }
    for room in demand.rooms {
      for up in Side.all {
        level = room.highest_level(wood, up) else continue
        rest = if level > lowest_blade { wood.layers(up, 0, level - 1) } else { area.nowhere }
        filled = filled_before + order.size.cells()
        solid = @solid.count_in(rest)
        promise = filled
          + max(@stack(draft, demand.order, rest, :top), @stack(draft, demand.order, rest, :left))
        effort = draft.steps.size + if up == draft.mill.carriage.up { 0 } else { 3 }
        cut = Cut { up, level, thickness: room.thickness(up) }
        candidates.push(Candidate {
          draft: index,
          cut,
          rest,
          filled,
          rank: (-promise, -solid, effort),
        })
      }
    }
  }

  candidates
}

// Estimates the ordered cells that `rest` would give if it were sawn straight through, once
// `served_order` has had one more board. The widest boards go in the middle of the stack. A slice
// gives one board however wide it is, so this sees that side boards cost the stack nothing.
fn Search.stack(self, draft: Draft, served_order: Int, rest: Area, up: Side) -> Int {
  var stacked = 0, cells = 0
  for demand in @demands {
    order = draft.mill.book.orders[demand.order]
    missing = order.missing() - Int(demand.order == served_order)
    room = demand.rooms.min_by(room => room.thickness(up)) else panic("a demand has a room")
    thickness = room.thickness(up)
    if missing == 0 or stacked + thickness > rest.height(up) { continue }

    // There's a kerf after every board but the last.
    free = max(room.reach(rest, up) + 1 - stacked, 0)
    boards = min(missing, free / (thickness + 1))
    stacked += boards * (thickness + 1)
    cells += boards * order.size.cells()
  }

  cells
}

// ## Trimming for one shortlist

// Every piece is trimmed for all of these orders. So none of them can lose a board to an order that
// isn't on the list, and they get the same boards whatever else is on order.
fn trimmed_pattern_for(carriage: Carriage, orders: [Order]) -> List<Step> {
  claim every step in result { rehearsal.trims_for_just(step, orders) }

  stack = slicer.best_stack(carriage, orders)

  // The orders make no difference to where the blade goes, so this mill does without them.
  var mill = Mill { carriage }, steps = List<Step>()
  for layer in stack.layers {
    if mill.carriage.is_empty() { panic("only the last slice is lifted off the bed") }
    cut = Cut { up: stack.up, level: layer.level, thickness: layer.thickness }
    ids = slicer.ids_for(orders, layer)
    steps.append(cut.make(edit mill).map(step => step.trimming(ids)))
  }

  steps
}
