expect [0, 1, 2, 5, 10, 25, 50, 100, 400].map(miss => points(miss))
  == [100, 100, 99, 96, 86, 50, 20, 6, 0]

test "a piece is judged by its miss, unless it has gone over to the middle" {
  expect sight(12, 48, 60) == :keen
  expect sight(13, 47, 60) == :close
  expect sight(30, 30, 60) == :close
  expect sight(31, 29, 60) == :middling
  expect sight(31, 91, 60) == :astray
}

test "a wild guess isn't blamed on the middle just for being on that side" {
  expect sight(90, 30, 60) == :middling
  expect sight(91, 31, 60) == :astray
}

test "a try is wild beyond one and a half times the way to the middle, and only if it's astray" {
  expect not is_wild(:astray, 90, 60) and is_wild(:astray, 91, 60)
  expect not is_wild(:astray, 118, 79) and is_wild(:astray, 119, 79)

  // Rounding lets a piece that far out be taken for the middle.
  expect not is_wild(sight(91, 30, 60), 91, 60)
}
