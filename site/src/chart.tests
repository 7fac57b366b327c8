test "each example makes its harmony" {
  for harmony in Harmony.all {
    dice = example(harmony) + (if harmony == :trio { [1, 2] } else { [6, 5, 1] })
    expect harmony_of([dice[0], dice[1], dice[2], dice[3], dice[4]]) == harmony
  }
}
