// Turns a cut that a search has chosen into the steps that a sawyer would take.
import ./area { Side }
import ./carriage { lowest_blade, lowest_clamp }
import ./mill { Mill, Step }

// A slice that could come next, with its underside `level` cells above the bed.
pub data Cut { up: Side, level: Int, thickness: Int }

// Takes the slice from the wood, and returns the steps that did it.
pub fn Cut.make(self, edit mill: Mill) -> List<Step> {
  proved require not mill.carriage.is_empty()
  claim every step in result { step.cutting() is :whole }

  var steps = List<Step>()
  turn_up(edit mill, edit steps, @up)
  saw_down_to(edit mill, edit steps, @level + @thickness)
  if @level > lowest_blade {
    saw_down_to(edit mill, edit steps, @level - 1)
    return steps
  }

  // The blade can't get under this slice, so it's the last one, and is lifted off the bed.
  if @level > 0 {
    turn_up(edit mill, edit steps, @up.turned(2))
    saw_down_to(edit mill, edit steps, @thickness)
  }

  unclamp(edit mill, edit steps)
  take_step(edit mill, edit steps, :unload(:whole))
  steps
}

fn turn_up(edit mill: Mill, edit steps: List<Step>, side: Side) {
  proved require not mill.carriage.is_empty()
  claim not mill.carriage.is_empty()

  if mill.carriage.up == side { return }
  unclamp(edit mill, edit steps)
  quarters = (Int(side) - Int(mill.carriage.up)).floor_mod(4)
  take_step(edit mill, edit steps, :turn(quarters))
}

// Saws as near to a height as the clamps allow, if there's any wood above that.
fn saw_down_to(edit mill: Mill, edit steps: List<Step>, height: Int) {
  claim mill.carriage.is_empty() == (old mill).carriage.is_empty()

  blade = max(height, lowest_blade)
  if blade >= mill.carriage.height() { return }
  if not (mill.carriage.clamp is some(tips) and tips < blade) {
    take_step(edit mill, edit steps, :clamp(lowest_clamp))
  }

  if mill.carriage.blade != blade { take_step(edit mill, edit steps, :blade(blade)) }
  take_step(edit mill, edit steps, :saw(:whole))
}

fn unclamp(edit mill: Mill, edit steps: List<Step>) {
  claim mill.carriage.clamp is none
  claim mill.carriage.is_empty() == (old mill).carriage.is_empty()

  if mill.carriage.clamp is not none { take_step(edit mill, edit steps, :unclamp) }
}

fn take_step(edit mill: Mill, edit steps: List<Step>, step: Step) {
  // **The planner never takes a step that the mill would refuse,** even in a draft.
  proved require step.is_safe_on(mill.carriage) and step.cutting() is :whole

  _ = mill.obey(step) catch refusal { panic("the mill refused a planned step: {refusal.name}") }
  steps.push(step)
}
