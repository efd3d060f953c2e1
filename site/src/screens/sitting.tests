import json
import test_tabs { css, open_tab }
import ../geometry/point { Point }
import ../rules/ledger { Ledger }
import ../testing/games { moves, resumed }
import ../testing/reading { is_at, points_so_far }
import ../testing/steps { nudge_and_serve, put, serve }

with test_tabs

test "a flawless banquet has each task once, and earns the highest post" {
  set_time_limit(2m)
  tab = open_tab("/?banquet=4242")
  var titles = Set<Text>()
  for i, course in Banquet(4242).courses {
    titles.add(tab.texts(css("h1"))[0])
    serve(tab, course.layout.answer)
    tab.click(if i < 7 { "Next course" } else { "See your card" })
  }

  expect titles.size == 8 and tab.texts(css(".total")) == ["800 / 800"]
  expect tab.is_visible("Grand Master of Ceremonies")
  expect tab.is_visible("Nothing. The middle never fooled you.")
}

test "reloading during a construction doesn't buy a second try" {
  tab = resumed(1)
  put(tab, moves[1])
  tab.click("Pour the tea")
  tab.reload()
  expect tab.texts(css("h1")) == ["The Cloth"]
  expect points_so_far(tab) == ["13", "14"]
}

test "two tabs share a banquet, and a half-made move doesn't leak into the next course" {
  first = resumed(1)
  second = open_tab("/?banquet=1")
  put(second, Point { x: 375.0, y: 355.0 })
  serve(first, moves[1])
  expect second.texts(css("h1")) == ["The Cloth"] and second.is_disabled("Unfold the cloth")
}

test "a tab that missed the news can't replace a placement" {
  tab = resumed(1)
  behind = tab.stored(:local, "ledger")
  serve(tab, moves[1])
  ahead = tab.stored(:local, "ledger")
  tab.store(:local, "ledger", behind)
  tab.reload()
  tab.store(:local, "ledger", ahead, is_heard: false)
  serve(tab, Point { x: 375.0, y: 355.0 })
  expect tab.texts(css(".points")) == ["14 / 100"] and is_at(tab, ".piece", 400.0, 300.0)
}

// The turns begin a banquet, go on with the other tab's, return to an old one, and finish it.
test "whichever tab serves at whichever banquet, one placement is saved and no other is touched" {
  set_time_limit(2m)
  (first, second) = (resumed(6), open_tab("/?banquet=2"))
  for (is_first, number) in [(false, 2), (true, 2), (true, 1), (true, 3), (false, 1), (false, 3)] {
    tab = if is_first { first } else { second }
    before = json.decode<Ledger>(tab.stored(:local, "ledger") else "")
    tab.visit("/?banquet={number}")
    nudge_and_serve(tab)
    after = json.decode<Ledger>(tab.stored(:local, "ledger") else "")
    for other in 1..=3 {
      (kept, now) = (before.served(other), after.served(other))
      expect now.size == kept.size + (if other == number { 1 } else { 0 })
      expect now[..kept.size] == kept
    }
  }
}
