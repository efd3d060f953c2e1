import json
import test_tabs { css, in_row }
import ../rules/banquet { Banquet }
import ../rules/figure { Kind }
import ../rules/ledger { Ledger }
import ../testing/games { answers, card_with, finished, opened, play, resumed, slip }
import ../testing/reading { is_over }
import ../testing/steps { choose }

with test_tabs

test "the record lists the best-seen relation first, with how far the middle pulled" {
  expect resumed(8).texts(css(".record tbody tr:has(.pull)")) == [
    "Three equal angles 93 1 of 1 0 of 1 12% Rehearse",
    "The largest circle 89 1 of 1 0 of 1 11% Rehearse",
    "Equal areas 84 1 of 1 0 of 1 9% Rehearse",
    "Half an angle 48 0 of 1 0 of 1 -28% Rehearse",
    "Equally far from three points 14 0 of 1 1 of 1 72% Rehearse",
    "Parallel lines 13 0 of 1 1 of 1 100% Rehearse",
    "Equally far from two points 9 0 of 1 0 of 1 -66% Rehearse",
    "A right angle 7 0 of 1 1 of 1 100% Rehearse",
  ]
}

test "a pull away from the middle is drawn to the left" {
  expect resumed(8).attribute(in_row("Half an angle", css(".bar")), "d") == "M 0 0 H -28"
}

test "a second banquet is averaged in" {
  tab = resumed(8)
  var book = json.decode<Ledger>(tab.stored(:local, "ledger") else "")
  play(edit book, 2, answers(2))
  tab.store(:local, "ledger", json.encode(book))
  expect is_over(tab, "2 banquets")
  expect tab.texts(css("tr", showing: "Parallel"))
    == ["Parallel lines 57 1 of 2 1 of 2 50% Rehearse"]
}

const teapot = "Equally far from three points"
const far_past = slip(:teapot, 486.0, 242.0)

test "a relation whose tries are all wild has no pull, whichever way they went" {
  tab = card_with([each(far_past, slip(:teapot, 263.6, 469.0))])
  expect tab.texts(css("tr", showing: teapot))
    == ["{teapot} 2 0 of 1 0 of 1 Too wild to tell Rehearse"]
  expect tab.count(in_row(teapot, css(".bar"))) == 0 and tab.count(css(".bar")) == 7
  expect tab.has_text(css(".record > p"), "Wild tries are left out")
}

test "a wild try is left out of the pull, and counts in the other columns" {
  tab = opened(finished([1, 2], [far_past, slip(:teapot, 426.9, 405.4, banquet: 2)]), "/?banquet=1")
  expect tab.texts(css("tr", showing: teapot)) == ["{teapot} 21 0 of 2 0 of 2 40% Rehearse"]
}

test "a try that's taken for the middle counts in the pull, and so does one that's only astray" {
  (slipped, row) = each(
    (slip(:teapot, 452.6, 276.1), "5 0 of 1 1 of 1 100%"),
    (slip(:teapot, 297.0, 434.9), "5 0 of 1 0 of 1 -100%"),
  )
  expect card_with([slipped]).texts(css("tr", showing: teapot)) == ["{teapot} {row} Rehearse"]
}

test "by pull, a row that's too wild to tell sorts as lower than even -100%" {
  cake = Banquet(1).courses[5].layout
  shy = cake.answer.toward(cake.middle, -1.2)
  tab = card_with([far_past, slip(:cake, shy.x, shy.y)])
  tab.click("Pull to the middle")
  rising = tab.texts(css(".record tbody tr > :nth-child(5)"))
  expect rising[..3] == ["Too wild to tell", "-100%", "0%"]
  choose(tab, "Pull to the middle")
  expect tab.texts(css(".record tbody tr > :nth-child(5)")) == rising.reversed()
}

test "each row offers its own task to rehearse, even after a flawless banquet" {
  set_time_limit(2m)
  tab = card_with([])
  for kind in Kind.all {
    relations = tab.texts(css(".record tbody tr > :first-child"))
    row = relations.find_where(relation => relation == words.about(kind).relation)
      else panic("it has no row")
    tab.click(css(".record tbody tr:nth-child({row + 1}) a"))
    expect tab.texts(css("h1")) == [words.about(kind).title] and tab.is_visible("Rehearsal")
    tab.back()
  }
}

test "a row's link is in view at any width, without scrolling sideways" {
  set_time_limit(2m)
  tab = card_with([far_past])
  for width in [360, 600, 740, 760, 761, 770, 820, 900, 1000, 1061, 1280] {
    tab.resize(width, 900)
    (link, card) =
      (tab.bounding_box(css("tbody tr:first-child a")), tab.bounding_box(css(".record > p")))
    expect link.x + link.width <= card.x + card.width + 1.0
  }
}
