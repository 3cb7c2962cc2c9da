test "ordered cells count first, then the solid wood that's left, and then less effort" {
  rising = [Score(1, 9, 0), Score(2, 0, 9), Score(2, 1, 9), Score(2, 1, 8)]
  for at in 1..rising.size {
    expect rising[at - 1] < rising[at] and rising[at - 1].negated() > rising[at].negated()
  }
}
