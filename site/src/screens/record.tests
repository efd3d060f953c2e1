import json
import test_tabs { BrowserTab, css, in_row, wait }
import ../playing { opened, resumed }
import ../rules/banquet { Banquet }
import ../rules/figure { Kind }
import ../rules/ledger { Ledger, Placement }

with test_tabs

test "the record lists the best-seen relation first, with how far the middle pulled" {
  expect resumed(8).texts(css(".record tbody tr:has(.pull)")) == [
    "Three equal angles 93 1 of 1 0 of 1 12% Rehearse",
    "The largest circle 89 1 of 1 0 of 1 11% Rehearse",
    "Equal areas 84 1 of 1 0 of 1 9% Rehearse",
    "Half an angle 48 0 of 1 0 of 1 -28% Rehearse",
    "Equally far from three points 14 0 of 1 1 of 1 72% Rehearse",
    "Parallel lines 13 0 of 1 1 of 1 100% Rehearse",
    "Equally far from two points 9 0 of 1 0 of 1 -66% Rehearse",
    "A right angle 7 0 of 1 1 of 1 100% Rehearse",
  ]
}

test "a pull away from the middle is drawn to the left" {
  expect resumed(8).attribute(in_row("Half an angle", css(".bar")), "d") == "M 0 0 H -28"
}

test "a second banquet is averaged in" {
  tab = resumed(8)
  var book = json.decode<Ledger>(tab.stored(:local, "ledger") else "")
  habits.play(edit book, 2, 0.0)
  tab.store(:local, "ledger", json.encode(book))
  expect tab.texts(css(".record h2")) == ["Your eye, over 2 banquets"]
  expect tab.texts(css("tr", showing: "Parallel"))
    == ["Parallel lines 57 1 of 2 1 of 2 50% Rehearse"]
}

const teapot = "Equally far from three points"
const far_past = Placement { x: 486.0, y: 242.0 }

// Finishes banquets 1, 2 and so on with the teapot at these places, and all else on its answer.
pub fn after_teapots(places: [Placement]) -> BrowserTab {
  var book = Ledger()
  for i, place in places {
    for index, course in Banquet(i + 1).courses {
      answer = Placement { x: course.layout.answer.x, y: course.layout.answer.y }
      book.serve(i + 1, index, if course.kind == :teapot { place } else { answer })
    }
  }

  opened(book, "/?banquet=1")
}

test "a relation whose tries are all wild has no pull, whichever way they went" {
  tab = after_teapots([each(far_past, Placement { x: 263.6, y: 469.0 })])
  expect tab.texts(css("tr", showing: teapot))
    == ["{teapot} 2 0 of 1 0 of 1 Too wild to tell Rehearse"]
  expect tab.count(in_row(teapot, css(".bar"))) == 0 and tab.count(css(".bar")) == 7
  expect tab.has_text(css(".record > p"), "Wild tries are left out")
}

test "a wild try is left out of the pull, and counts in the other columns" {
  tab = after_teapots([far_past, Placement { x: 426.9, y: 405.4 }])
  expect tab.texts(css("tr", showing: teapot)) == ["{teapot} 21 0 of 2 0 of 2 40% Rehearse"]
}

test "a try that's taken for the middle counts in the pull, and so does one that's only astray" {
  (place, row) = each(
    (Placement { x: 452.6, y: 276.1 }, "5 0 of 1 1 of 1 100%"),
    (Placement { x: 297.0, y: 434.9 }, "5 0 of 1 0 of 1 -100%"),
  )
  expect after_teapots([place]).texts(css("tr", showing: teapot)) == ["{teapot} {row} Rehearse"]
}

test "by pull, a row that's too wild to tell sorts as lower than even -100%" {
  var book = Ledger()
  for index, course in Banquet(1).courses {
    place = course.layout.answer.toward(
      course.layout.middle,
      if course.kind == :cake { -1.2 } else { 0.0 },
    )
    book.serve(
      1,
      index,
      if course.kind == :teapot { far_past } else { Placement { x: place.x, y: place.y } },
    )
  }

  tab = opened(book, "/?banquet=1")
  tab.click("Pull to the middle")
  rising = tab.texts(css(".record tbody tr > :nth-child(5)"))
  expect rising[..3] == ["Too wild to tell", "-100%", "0%"]
  wait(1s)
  tab.click("Pull to the middle")
  expect tab.texts(css(".record tbody tr > :nth-child(5)")) == rising.reversed()
}

test "each row offers its own task to rehearse, even after a flawless banquet" {
  set_time_limit(2m)
  var book = Ledger()
  habits.play(edit book, 1, 0.0)
  tab = opened(book, "/?banquet=1")
  for kind in Kind.all {
    relations = tab.texts(css(".record tbody tr > :first-child"))
    row = relations.find_where(relation => relation == words.about(kind).relation)
      else panic("it has no row")
    tab.click(css(".record tbody tr:nth-child({row + 1}) a"))
    expect tab.texts(css("h1")) == [words.about(kind).title] and tab.is_visible("Rehearsal")
    tab.back()
  }
}

test "a row's link is in view at any width, without scrolling sideways" {
  set_time_limit(2m)
  tab = after_teapots([far_past])
  for width in [360, 600, 740, 760, 761, 770, 820, 900, 1000, 1061, 1280] {
    tab.resize(width, 900)
    (link, card) =
      (tab.bounding_box(css("tbody tr:first-child a")), tab.bounding_box(css(".record > p")))
    expect link.x + link.width <= card.x + card.width + 1.0
  }
}
