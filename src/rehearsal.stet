// Follows steps on a copy of the mill. A pattern is scored by its rehearsal, and a plan's reply is
// written from one, so it promises just what the mill will do.
import ./area { Area, Side }
import ./mill { Mill, Outcome, Step }
import ./score { Score }
import ./survey

// The mill as some steps leave it, what each of them gave, and where they could have stopped with
// the same boards. Only this module can make one.
pub type Rehearsal {
  pub readonly mill: Mill,
  pub readonly taken: List<Taken> = [],
  pub readonly stop: Stop,
}

// A step that the mill obeyed, and the side of the wood that was then up.
pub data Taken { step: Step, outcome: Outcome, up: Side }

// How things stood after the last cut that gave an order a board, or at the start if none did.
pub data Stop { steps: Int = 0, cells: Int = 0, wood: Area }

// Panics if the mill refuses a step, so that no such plan is ever sent.
pub fn rehearse(mill: Mill, steps: [Step]) -> Rehearsal {
  var sawn = Rehearsal { mill, stop: Stop { wood: mill.carriage.wood } }
  for step in steps { sawn = sawn.after(step) }
  sawn
}

pub fn Rehearsal.after(take self, step: Step) -> Rehearsal {
  (mill, outcome) = obeyed(take @mill, step)
  (steps, cells) = (@taken.size + 1, @stop.cells + outcome.ordered_cells())
  stop = if cells > @stop.cells { Stop { steps, cells, wood: mill.carriage.wood } } else { @stop }
  var taken = take @taken
  taken.push(Taken { step, outcome, up: mill.carriage.up })
  Rehearsal { mill, taken, stop }
}

pub fn obeyed(take mill: Mill, step: Step) -> (Mill, Outcome) {
  claim result.0.book.has_gained(result.1.trimmed(), result.1.filled(), (old mill).book.orders)
  claim (old mill).book.would_choose(result.1.filled(), result.1.board(), step.cutting())
  claim every it in result.1.trimmed() { step.cutting().names(it.order) }
  claim result.0.carriage.log == (old mill).carriage.log
  claim if result.1.board() is some(board) {
    board.size.length <= result.0.carriage.log.sections.size
  }

  claim if step is not :saw(_) | :unload(_) {
    result.0.book == (old mill).book and result.1 is :adjusted
  }

  outcome = mill.obey(step) catch refusal { panic("a planned step was refused: {refusal.name}") }
  (mill, outcome)
}

// What a pattern's useful part really does for the whole book. This is the score that a plan is
// picked by, and that the claims about plans compare.
pub fn merit(mill: Mill, steps: [Step]) -> Score {
  stop = rehearse(mill, steps).stop
  solid_left = survey.solid_places(mill.carriage.log).count_in(stop.wood)
  Score(stop.cells, solid_left, effort: stop.steps)
}

// A pattern as far as its last cut that gives an order a board. A search can go further than that,
// since a pass that's only meant to clear the way may fill an order early.
pub fn useful_part(mill: Mill, steps: [Step]) -> List<Step> {
  claim steps.starts_with(result)
  claim if merit(mill, steps) returns _ {
    merit(mill, result) returns _ and merit(mill, result) == merit(mill, steps)
  }

  claim if not result.is_empty() { ends_with_a_board(mill, result) }

  count = rehearse(mill, steps).stop.steps
  proof stop_was_reached(mill, steps, steps.size)
  proof prefix_stops_alike(mill, steps, count)
  if count > 0 {
    proof prefix_stops_alike(mill, steps, count - 1)
  }

  copy steps[..count]
}

// Without the last step, the orders would get fewer cells.
pub spec fn ends_with_a_board(mill: Mill, steps: [Step]) -> Bool {
  not steps.is_empty()
    and rehearse(mill, steps[..steps.size - 1]) returns _
    and rehearse(mill, steps) returns _
    and rehearse(mill, steps[..steps.size - 1]).stop.cells < rehearse(mill, steps).stop.cells
}

// ## Why the useful part is worth as much as the whole

// The stop after `n` steps was first reached at its own last step, which gained cells.
proof fn stop_was_reached(mill: Mill, steps: [Step], n: Int) {
  require 0 <= n <= steps.size
  require every done in 0..n + 1 { rehearse.given(mill, steps).reaches(done) }

  spec stop = rehearse.given(mill, steps).after(n).sawn.stop
  claim rehearse.given(mill, steps).after(n).sawn.taken.size == n
  claim 0 <= stop.steps <= n and rehearse.given(mill, steps).after(stop.steps).sawn.stop == stop
  claim stop.steps == 0
    or rehearse.given(mill, steps).after(stop.steps - 1).sawn.stop.cells < stop.cells

  decreases n

  if n > 0 { stop_was_reached(mill, steps, n - 1) }
}

proof fn prefix_stops_alike(mill: Mill, steps: [Step], n: Int) {
  require 0 <= n <= steps.size
  require every done in 0..n + 1 { rehearse.given(mill, steps).reaches(done) }
  claim rehearse(mill, steps[..n]) returns _
  claim rehearse(mill, steps[..n]).stop == rehearse.given(mill, steps).after(n).sawn.stop

  prove every done in 0..n + 1 {
    rehearse.given(mill, steps[..n]).reaches(done)
      and identical(
        rehearse.given(mill, steps[..n]).after(done).sawn,
        rehearse.given(mill, steps).after(done).sawn,
      )
  }
}
