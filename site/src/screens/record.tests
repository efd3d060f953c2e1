import json
import test_tabs { css, in_row }
import ../playing { resumed }
import ../rules/ledger { Ledger }

with test_tabs

test "the record lists the best-seen relation first, with how far the middle pulled" {
  expect resumed(8).texts(css(".record tbody tr:has(.pull)")) == [
    "Three equal angles 93 1 of 1 0 of 1 12%",
    "The largest circle 89 1 of 1 0 of 1 11%",
    "Equal areas 84 1 of 1 0 of 1 9%",
    "Half an angle 48 0 of 1 0 of 1 -28%",
    "Equally far from three points 14 0 of 1 1 of 1 72%",
    "Parallel lines 13 0 of 1 1 of 1 100%",
    "Equally far from two points 9 0 of 1 0 of 1 -66%",
    "A right angle 7 0 of 1 1 of 1 100%",
  ]
}

test "a pull away from the middle is drawn to the left" {
  expect resumed(8).attribute(in_row("Half an angle", css(".bar")), "d") == "M 0 0 H -28"
}

test "a second banquet is averaged in" {
  tab = resumed(8)
  var book = json.decode<Ledger>(tab.stored(:local, "ledger") else "")
  habits.play(edit book, 2, 0.0)
  tab.store(:local, "ledger", json.encode(book))
  expect tab.texts(css(".record h2")) == ["Your eye, over 2 banquets"]
  expect tab.texts(css("tr", showing: "Parallel")) == ["Parallel lines 57 1 of 2 1 of 2 50%"]
}
