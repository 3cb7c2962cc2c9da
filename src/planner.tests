import ./area { Area, Side }
import ./scan { Scan }
import ./section { Section }
import ./survey
import ./units { Dimensions }

// Each order is a count, a thickness and a width.
fn mill_with(sections: [Section], wanted: [(Int, Int, Int)]) -> Mill {
  var mill = Mill {}, log = Scan()
  log.extend(sections)
  mill.carriage.load(log)
  for (count, thickness, width) in wanted {
    _ = mill.book.add(count, Dimensions { thickness, width, length: 1 })
  }

  mill
}

// Fails if any step is refused.
fn after_plan(take mill: Mill, may_trim: Bool = false) -> Mill {
  for step in plan(mill, may_trim) { _ = mill.obey(step) }
  mill
}

fn filled(mill: Mill) -> List<Int> { mill.book.orders.map(order => order.filled) }

fn ordered_cells(mill: Mill) -> Int {
  mill.book.orders.sum(order => {
    order.filled * order.size.thickness * order.size.width * order.size.length
  })
}

// The most that any steps at all can fill.
fn best_possible(mill: Mill, edit known: Map<(Area, List<Int>), Int>) -> Int {
  key = (mill.carriage.wood, filled(mill))
  if known.get(key) is some(cells) { return cells }

  var best = ordered_cells(mill), turned = mill
  for _ in Side.all {
    for step in [Step.unclamp, :turn(1)] { _ = turned.obey(step) }
    var lifted = copy turned
    _ = lifted.obey(:unload(:whole))
    best = max(best, ordered_cells(lifted))
    for blade in 3..turned.carriage.height() {
      var sawn = copy turned
      for step in [Step.clamp(2), :blade(blade), :saw(:whole)] { _ = sawn.obey(step) }
      best = max(best, best_possible(sawn, edit known))
    }
  }

  known[key] = best
  best
}

fn best_for(mill: Mill) -> Int {
  var known = Map<(Area, List<Int>), Int>()
  best_possible(mill, edit known)
}

test "a square cant is sawn into as many boards as its kerfs leave room for" {
  cant = section.drawn(List.filled(23, "#".repeat(20)).join("/"))
  expect filled(after_plan(mill_with([cant], [(9, 5, 20)]))) == [4]
}

test "small boards don't spoil the only beam" {
  expect filled(after_plan(mill_with(section.taper(34, 30, 3), [(4, 2, 8), (1, 20, 20)]))) == [4, 1]
}

test "a mixed order gets at least the usual pattern of a cant with side boards" {
  // That's four planks from a cant 30 wide, and three boards from around it.
  mill = mill_with(section.taper(64, 56, 2), [(6, 10, 30), (8, 5, 20), (1, 20, 20)])
  expect ordered_cells(after_plan(mill)) >= 4 * 10 * 30 + 3 * 5 * 20
}

test "a plan leaves the wood that isn't needed on the carriage" {
  mill = after_plan(mill_with(section.taper(44, 40, 3), [(1, 5, 20)]))
  expect filled(mill) == [1] and mill.carriage.height() > 30
}

test "a plan doesn't turn the log if that gains nothing" {
  cant = section.drawn(List.filled(10, "#".repeat(10)).join("/"))
  expect plan(mill_with([cant], [(1, 3, 10)])) == [Step.clamp(2), :blade(6), :saw(:whole)]
}

test "nothing is sawn for orders that the log can't fill" {
  var mill = mill_with(section.taper(40, 20, 3), [(1, 20, 20)])
  _ = mill.book.add(1, Dimensions { thickness: 2, width: 2, length: 4 })
  expect plan(mill).is_empty()
}

test "plans for these small logs are the best that there are" {
  mill = each(
    mill_with(section.taper(11, 10, 2), [(3, 2, 6)]),
    mill_with(section.taper(10, 10, 1), [(1, 4, 4), (4, 1, 5)]),
    mill_with([section.oval(12, 7), section.oval(11, 8)], [(2, 3, 4), (2, 1, 8)]),
  )
  expect ordered_cells(after_plan(mill)) == best_for(mill)
}

type Small = Int where 1 <= it <= 8
type Few = Int where 1 <= it <= 3
type Diameter = Int where 1 <= it <= 30

test "a plan finds a board whenever any steps could" (log: (Small, Small), board: (Few, Small)) {
  mill = mill_with([section.oval(log.0, log.1)], [(1, board.0, board.1)])
  expect ordered_cells(after_plan(mill)) == best_for(mill)
}

type Earlier = turn(Few) | clamp(Small) | saw(Diameter)

test "a plan can be followed from wherever the sawyer has got to" (
  ends: [(Diameter, Diameter); 2],
  wanted: [(Few, Small, Small); 2],
  earlier: [Earlier],
) {
  var mill = mill_with(
    ends.map(end => section.oval(end.0, end.1)),
    wanted.map(it => (Int(it.0), Int(it.1), Int(it.2))),
  )
  for move in earlier {
    steps: List<Step> = match move {
      :turn(quarters) => [:unclamp, :turn(quarters)]
      :clamp(height) => [:clamp(height + 1)]
      :saw(height) => [:clamp(2), :blade(height + 2), :saw(:whole)]
    }

    for step in steps { _ = mill.obey(step) }
  }

  // No plan uses up wood for nothing.
  expect plan(mill).is_empty() or ordered_cells(after_plan(mill)) > ordered_cells(mill)
}

// A log that may be partly sawn, and a book that begins with an order that's been filled.
data Job { tip: Tip, swell: Few, slab: (Few, Small)?, wanted: [(Small, Few, Width, Few); 7] }

type Tip = Int where 10 <= it <= 20
type Width = Int where 3 <= it <= 12

fn Job.with_open_orders(self, count: Int) -> Mill {
  var twig = mill_with([section.oval(1, 1)], [(1, 1, 1)])
  _ = twig.obey(:unload(:whole))
  expect filled(twig) == [1]

  var mill = Mill { ..mill_with(section.taper(@tip + @swell, @tip, 3), []), book: twig.book }
  if @slab is some((quarters, depth)) {
    for step in [Step.clamp(2), :blade(@tip + 1 - depth), :saw(:whole), :unclamp, :turn(quarters)] {
      _ = mill.obey(step)
    }
  }

  for (boards, thickness, width, length) in @wanted[..count] {
    _ = mill.book.add(boards, Dimensions { thickness, width, length })
  }

  mill
}

// What following a plan gives, as its ordered cells, the solid wood that's left, and the steps.
fn worth_of_plan(take mill: Mill, may_trim: Bool = false) -> (Int, Int, Int) {
  steps = plan(mill, may_trim)
  before = ordered_cells(mill)
  for step in steps { _ = mill.obey(step) }

  solid_left = survey.solid_places(mill.carriage.log).count_in(mill.carriage.wood)
  (ordered_cells(mill) - before, solid_left, -steps.size)
}

// Each choice has the numbers of the orders to keep, and canceling the rest gives no better plan.
// Nor does doing without trimming.
fn check_no_better_with_less(mill: Mill, may_trim: Bool, choices: [List<Int>]) {
  worth = worth_of_plan(mill, may_trim)
  if may_trim { expect worth >= worth_of_plan(mill) }
  for kept in choices {
    var fewer = copy mill
    for order in mill.book.orders {
      if not kept.has(order.id) { fewer.book.cancel(order.id) }
    }

    expect worth >= worth_of_plan(fewer, may_trim)
  }
}

type UpToFive = Int where 2 <= it <= 5

test "with up to five orders open, canceling some never gives a better plan" (
  job: Job,
  open: UpToFive,
  keeps: [[Bool; 6]; 3],
) {
  choices = keeps.map(is_kept => [1, 2, 3, 4, 5, 6].filter(id => is_kept[id - 1]))
  check_no_better_with_less(job.with_open_orders(open), may_trim: each(false, true), choices)
}

test "with more orders open, no one of them alone gives a better plan" (job: Job, is_seven: Bool) {
  mill = job.with_open_orders(if is_seven { 7 } else { 6 })
  choices: List<List<Int>> = mill.book.orders.map(order => [order.id])
  check_no_better_with_less(mill, may_trim: each(false, true), choices)
}

test "with more orders open, the five oldest alone give no better plan" (job: Job, may_trim: Bool) {
  // The first order is filled.
  check_no_better_with_less(job.with_open_orders(7), may_trim, [[1, 2, 3, 4, 5, 6]])
}

type UpToSeven = Int where 4 <= it <= 7

test "orders that are longer than the log make no difference, wherever they are in the book" (
  job: Job,
  open: UpToSeven,
  extras: [(Small, Few, Width)?; 7],
  may_trim: Bool,
) {
  var mill = job.with_open_orders(0)
  for at, (boards, thickness, width, length) in job.wanted[..open] {
    if extras[at] is some(extra) {
      _ = mill.book.add(extra.0, Dimensions { thickness: extra.1, width: extra.2, length: 4 })
    }

    _ = mill.book.add(boards, Dimensions { thickness, width, length })
  }

  expect worth_of_plan(mill, may_trim) == worth_of_plan(job.with_open_orders(open), may_trim)
}

// The most boards that trimming gives, over every way to saw from the top down and then unload.
fn most_by_sawing_through(mill: Mill) -> Int {
  var lifted = copy mill
  for step in [Step.unclamp, :unload(:trim([]))] { _ = lifted.obey(step) }

  var most = filled(lifted)[0]
  for blade in 3..mill.carriage.height() {
    var sawn = copy mill
    for step in [Step.clamp(2), :blade(blade), :saw(:trim([]))] { _ = sawn.obey(step) }
    most = max(most, most_by_sawing_through(sawn))
  }

  most
}

type Slim = Int where 1 <= it <= 10

test "for one size, a plan that trims does as well as any way to saw straight through" (
  ends: [(Slim, Slim); 3],
  board: (Few, Few, Few),
) {
  var mill = mill_with(ends.map(end => section.oval(end.0, end.1)), [])
  _ = mill.book.add(100, Dimensions { thickness: board.0, width: board.1, length: board.2 })
  expect filled(after_plan(mill, may_trim: true))[0] >= most_by_sawing_through(mill)
}

test "a plan that trims leaves the wood that isn't needed, and doesn't turn it for nothing" {
  cant = section.drawn(List.filled(10, "#".repeat(10)).join("/"))
  expect plan(mill_with([cant, cant], [(4, 2, 4)]), may_trim: true)
    == [Step.clamp(2), :blade(7), :saw(:trim([1]))]
}

test "small trimmed boards don't spoil the only beam" {
  mill = mill_with(section.taper(34, 30, 3), [(40, 2, 4), (1, 20, 20)])
  expect filled(after_plan(mill, may_trim: true)) == [40, 1]
}
