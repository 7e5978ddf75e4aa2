test "one round leaves a set of three a plot, though a mistake makes them all look wrong" {
  expect settle_small_set([0, 1, 2], [0, 1, 2], [4.2, 4.1, 8.0]) == [2, 0]
}
