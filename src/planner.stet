// Proposes cuts that fill as many ordered cells as it can, and then leave the most solid wood.
//
// It's a beam search that takes one board at a time from any side of the wood. Each draft is sawn
// on a copy of the mill, so the estimates here can make a plan worse, but can't make it wrong.
import ./area { Area, Side }
import ./carriage { lowest_clamp }
import ./mill { Mill, Step }
import ./survey { Places, Room }

const beam_width = 32
const lowest_blade = lowest_clamp + 1

// Guesses at how much of the solid wood that's left will go into orders. That depends a lot on the
// sizes, so the search is run with each.
const yield_percents = [30, 60, 90]

// An open order, with the room for its board when it's flat and when it's on edge.
data Demand { order: Int, rooms: List<Room> }

type Search { solid: Places, demands: List<Demand> }

// Some steps, and the mill as they leave it.
data Draft { mill: Mill, steps: List<Step> = [] }

// A board that could come next, with its underside `level` cells above the bed.
data Cut { up: Side, level: Int, thickness: Int }

// A cut in one of the beam's drafts, with estimates of what it would leave.
data Candidate { draft: Int, cut: Cut, rest: Area, filled: Int, rank: (Int, Int, Int) }

pub fn plan(mill: Mill) -> List<Step> {
  search = Search(mill)
  var best = Draft { mill }
  for percent in yield_percents {
    var beam: List<Draft> = [Draft { mill }]
    while not beam.is_empty() {
      beam = search.advance(beam, percent)
      for draft in beam {
        if search.merit(draft) > search.merit(best) { best = draft }
      }
    }
  }

  best.steps
}

fn Search.new(mill: Mill) -> Search {
  solid = survey.solid_places(mill.carriage.log)
  var demands = List<Demand>()
  for index, order in mill.book.orders {
    size = order.size
    if order.missing() == 0 or size.length > mill.carriage.log.length() { continue }
    var rooms: List<Room> = [Room(solid, size.width, size.thickness)]
    if size.width != size.thickness { rooms.push(Room(solid, size.thickness, size.width)) }
    demands.push(Demand { order: index, rooms })
  }

  Search { solid, demands }
}

fn Search.merit(self, draft: Draft) -> (Int, Int, Int) {
  (draft.filled(), @solid.count_in(draft.mill.carriage.wood), -draft.steps.size)
}

// The most promising drafts that fill more than one of these does.
fn Search.advance(self, beam: [Draft], yield_percent: Int) -> List<Draft> {
  var candidates = List<Candidate>()
  for index, draft in beam { candidates.append(@candidates(index, draft, yield_percent)) }
  candidates.sort_by(candidate => candidate.rank)

  // The same boards can be taken in many orders, which would otherwise crowd out everything else.
  var next = List<Draft>(), seen = Set<(Area, Int)>()
  for candidate in candidates {
    if next.size == beam_width { break }
    if seen.has((candidate.rest, candidate.filled)) { continue }
    var draft = beam[candidate.draft]
    draft.cut_out(candidate.cut)
    if draft.filled() > beam[candidate.draft].filled() {
      seen.add((candidate.rest, candidate.filled))
      next.push(draft)
    }
  }

  next
}

// Each wanted board, from as near to each side as it fits.
fn Search.candidates(self, index: Int, draft: Draft, yield_percent: Int) -> List<Candidate> {
  wood = draft.mill.carriage.wood
  filled_before = draft.filled()
  var candidates = List<Candidate>()
  for demand in @demands {
    order = draft.mill.book.orders[demand.order]
    if order.missing() == 0 { continue }
    for room in demand.rooms {
      for up in Side.all {
        level = room.highest_level(wood, up) else continue
        rest = if level > lowest_blade { wood.layers(up, 0, level - 1) } else { area.nowhere }
        filled = filled_before + order.size.cells()
        solid = @solid.count_in(rest)
        supply = solid * draft.mill.carriage.log.length() * yield_percent / 100
        promise = filled + min(@still_wanted(draft, rest, demand.order), supply)
        effort = draft.steps.size + if up == draft.mill.carriage.up { 0 } else { 3 }
        cut = Cut { up, level, thickness: room.thickness(up) }
        candidates.push(Candidate {
          draft: index,
          cut,
          rest,
          filled,
          rank: (-promise, -solid, effort),
        })
      }
    }
  }

  candidates
}

// The cells of the boards that would still be wanted after one more for an order, leaving out the
// sizes that no longer fit.
fn Search.still_wanted(self, draft: Draft, rest: Area, served_order: Int) -> Int {
  @demands.sum(demand => {
    order = draft.mill.book.orders[demand.order]
    missing = order.missing() - Int(demand.order == served_order)
    if missing > 0 and demand.rooms.any(room => room.is_in(rest)) {
      missing * order.size.cells()
    } else {
      0
    }
  })
}

// ## Turning a cut into steps

fn Draft.filled(self) -> Int {
  @mill.book.orders.sum(order => order.filled * order.size.cells())
}

fn Draft.cut_out(edit self, cut: Cut) {
  @turn_up(cut.up)
  @saw_down_to(cut.level + cut.thickness)
  if cut.level > lowest_blade { return @saw_down_to(cut.level - 1) }

  // The blade can't get under this board, so it's the last one, and is lifted off the bed.
  if cut.level > 0 {
    @turn_up(cut.up.turned(2))
    @saw_down_to(cut.thickness)
  }

  @unclamp()
  @take_step(:unload)
}

fn Draft.turn_up(edit self, side: Side) {
  if @mill.carriage.up == side { return }
  @unclamp()
  @take_step(:turn((Int(side) - Int(@mill.carriage.up)).floor_mod(4)))
}

// Saws as near to a height as the clamps allow, if there's any wood above that.
fn Draft.saw_down_to(edit self, height: Int) {
  blade = max(height, lowest_blade)
  if blade >= @mill.carriage.height() { return }
  if not (@mill.carriage.clamp is some(tips) and tips < blade) { @take_step(:clamp(lowest_clamp)) }
  if @mill.carriage.blade != blade { @take_step(:blade(blade)) }
  @take_step(:saw)
}

fn Draft.unclamp(edit self) {
  if @mill.carriage.clamp is not none { @take_step(:unclamp) }
}

fn Draft.take_step(edit self, step: Step) {
  _ = @mill.obey(step) catch refusal { panic("the mill refused a planned step: {refusal.name}") }
  @steps.push(step)
}
