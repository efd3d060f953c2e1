test "the longest reach complains, and so does the smallest slice" {
  readings: List<Reading> = [200_000_000, 260_000_000, 185_000_000]
  expect complaint(readings, :less) == Complaint { slighted: 1, favored: 2, gap: 75 }
  expect complaint(readings, :more) == Complaint { slighted: 2, favored: 1, gap: 75 }
}

test "a single mark is an insult, but a difference that doesn't show is not" {
  expect complaint([7_000_000, 8_000_000], :more) == Complaint { slighted: 0, favored: 1, gap: 1 }
  expect complaint([6_600_000, 7_400_000], :more) is none
}

test "of two guests who show the same figure, the one who is really worse off speaks" {
  expect complaint([9_100_000, 9_200_000, 5_000_000], :less)?.slighted == 1
}

test "of two guests who tie exactly, the first speaks" {
  expect complaint([5_000_000, 9_000_000, 9_000_000], :less)?.slighted == 1
  expect complaint([9_000_000, 5_000_000, 5_000_000], :more)?.slighted == 1
}

test "of two rivals who tie exactly, the first is named" {
  expect complaint([9_000_000, 5_000_000, 5_000_000], :less)?.favored == 1
  expect complaint([5_000_000, 9_000_000, 9_000_000], :more)?.favored == 1
}

expect complaint([], :more) is none
expect marks(7_499_999) == 7 and marks(7_500_000) == 8
