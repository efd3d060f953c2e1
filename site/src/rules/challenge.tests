test "a card reads back as it was written" (points: [Points; 8]) {
  expect read(write(points)) == points.map(earned => earned)
}

test "a link that was cut short or made up is ignored" {
  text =
    each("", "1-2-3-4-5-6-7", "1-2-3-4-5-6-7-", "1-2-3-4-5-6-7-8-9", "1-2-3-4-5-6-7-101", "a-b")
  expect read(text) is none
}
