// Searches for a pattern that doesn't trim, taking one board at a time from any side of the wood.
//
// It's a beam search. Each draft is sawn on a copy of the mill, so the estimates here can make a
// plan worse, but can't make it wrong.
import ./area { Area, Side }
import ./carriage { Carriage, lowest_blade }
import ./cut { Cut }
import ./mill { Mill, Step }
import ./orders { Order }
import ./score { Score }
import ./survey { Places, Room }

const steps_to_turn = 3  // UNCLAMP, TURN, and CLAMP again.

// An open order, with the room for its board when it's flat and when it's on edge.
data Demand { order: Int, rooms: List<Room> }

// The demands are sorted with the widest board first.
type BeamSearch { solid: Places, demands: List<Demand> }

// Some steps, and the mill as they leave it.
type Draft { mill: Mill, steps: List<Step> = [] }
  claim every step in @steps { step.cutting() is :whole }

// A cut in one of the beam's drafts, with estimates of how the draft would stand after it. Its
// prospect also counts the boards that the rest of the wood might give.
data Candidate { draft: Int, cut: Cut, rest: Area, ordered_cells: Int, prospect: Score }

// The search sees nothing of the book but these orders, so it gives the same steps for them
// whatever else is on order.
pub fn pattern_for(carriage: Carriage, orders: [Order]) -> List<Step> {
  claim every step in result { step.trims_for_just([]) }

  var mill = Mill { carriage }
  for order in orders {
    _ = mill.book.add(order.missing(), order.size) catch _ { panic("they all came from one book") }
  }

  search = BeamSearch(mill)
  var best = Draft { mill }, beam: List<Draft> = [Draft { mill }]
  while not beam.is_empty() {
    beam = search.advance(beam)
    for draft in beam {
      if search.score_so_far(draft) > search.score_so_far(best) { best = draft }
    }
  }

  best.steps
}

fn BeamSearch.new(mill: Mill) -> BeamSearch {
  solid = survey.solid_places(mill.carriage.log)
  var demands = List<Demand>()
  for index, order in mill.book.orders {
    size = order.size
    var rooms: List<Room> = [Room(solid, size.width, size.thickness)]
    if size.width != size.thickness { rooms.push(Room(solid, size.thickness, size.width)) }
    demands.push(Demand { order: index, rooms })
  }

  demands.sort_by(demand => -max(demand.rooms[0].across, demand.rooms[0].upward))
  BeamSearch { solid, demands }
}

// The work for each draft grows with the square of the orders, so a long list gets a narrower beam.
fn BeamSearch.beam_width(self) -> Int {
  if @demands.size <= 10 { 64 } else { 640 / @demands.size }
}

fn BeamSearch.score_so_far(self, draft: Draft) -> Score {
  solid_left = @solid.count_in(draft.mill.carriage.wood)
  Score(draft.ordered_cells(), solid_left, effort: draft.steps.size)
}

// The most promising drafts that fill more than one of these does.
fn BeamSearch.advance(self, beam: [Draft]) -> List<Draft> {
  var candidates = List<Candidate>()
  for index, draft in beam {
    invariant every candidate in candidates { candidate.has_wood_in(beam) }

    candidates.append(@candidates(index, draft))
  }

  candidates.sort_by(candidate => candidate.prospect.negated())

  // The same boards can be taken in many orders, which would otherwise crowd out everything else.
  var next = List<Draft>(), seen = Set<(Area, Int)>()
  for candidate in candidates {
    if next.size == @beam_width() { break }
    if seen.has((candidate.rest, candidate.ordered_cells)) { continue }
    var draft = beam[candidate.draft]
    draft.cut_out(candidate.cut)
    if draft.ordered_cells() > beam[candidate.draft].ordered_cells() {
      seen.add((candidate.rest, candidate.ordered_cells))
      next.push(draft)
    }
  }

  next
}

fn Draft.ordered_cells(self) -> Int {
  @mill.book.orders.sum(order => order.filled * order.size.cells())
}

fn Draft.cut_out(edit self, cut: Cut) {
  proved require not @mill.carriage.is_empty()

  @steps.append(cut.make(edit @mill))
}

spec fn Candidate.has_wood_in(self, beam: [Draft]) -> Bool {
  0 <= @draft < beam.size and not beam[@draft].mill.carriage.is_empty()
}

// Each wanted board, from as near to each side as it fits.
fn BeamSearch.candidates(self, index: Int, draft: Draft) -> List<Candidate> {
  claim every candidate in result {
    candidate.draft == index and not draft.mill.carriage.is_empty()
  }

  wood = draft.mill.carriage.wood
  cells_before = draft.ordered_cells()
  var candidates = List<Candidate>()
  for demand in @demands {
    order = draft.mill.book.orders[demand.order]
    if order.missing() == 0 { continue }
    for room in demand.rooms {
      for up in Side.all {
        level = room.highest_level(wood, up) else continue
        rest = if level > lowest_blade { wood.layers(up, 0, level - 1) } else { area.nowhere }
        ordered_cells = cells_before + order.size.cells()
        later_cells =
          max(@stack(draft, demand.order, rest, :top), @stack(draft, demand.order, rest, :left))
        effort = draft.steps.size + if up == draft.mill.carriage.up { 0 } else { steps_to_turn }
        prospect = Score(ordered_cells + later_cells, @solid.count_in(rest), effort)
        cut = Cut { up, level, thickness: room.thickness(up) }
        candidates.push(Candidate { draft: index, cut, rest, ordered_cells, prospect })
      }
    }
  }

  candidates
}

// Estimates the ordered cells that `rest` would give if it were sawn straight through, once
// `served_order` has had one more board. The widest boards go in the middle of the stack. A slice
// gives one board however wide it is, so this sees that side boards cost the stack nothing.
fn BeamSearch.stack(self, draft: Draft, served_order: Int, rest: Area, up: Side) -> Int {
  var stacked = 0, cells = 0
  for demand in @demands {
    order = draft.mill.book.orders[demand.order]
    missing = order.missing() - Int(demand.order == served_order)
    room = demand.rooms.min_by(room => room.thickness(up)) else panic("a demand has a room")
    thickness = room.thickness(up)
    if missing == 0 or stacked + thickness > rest.height(up) { continue }

    // There's a kerf after every board but the last.
    free = max(room.reach(rest, up) + 1 - stacked, 0)
    boards = min(missing, free / (thickness + 1))
    stacked += boards * (thickness + 1)
    cells += boards * order.size.cells()
  }

  cells
}
