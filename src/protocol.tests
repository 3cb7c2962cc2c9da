import ./units { frame_size }

// A plan is rehearsed as steps, but a console follows it by sending these lines.
test "every step that a plan could have reads back as itself" {
  var steps: List<Step> = [:unclamp]
  for cutting in [Cutting.whole, :trim([]), :trim([7]), :trim([12, 3, 5])] {
    steps.extend([:saw(cutting), :unload(cutting)])
  }

  for number in 0..=frame_size {
    if ClampHeight.of(number) is some(height) { steps.push(:clamp(height)) }
    if BladeHeight.of(number) is some(height) { steps.push(:blade(height)) }
    if Turn.of(number) is some(quarters) { steps.push(:turn(quarters)) }
  }

  for step in steps { expect parse(line_for(step)) == :step(step) }
}
