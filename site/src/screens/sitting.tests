import json
import test_tabs { BrowserTab, css, open_blank_tab, open_tab }
import ../geometry/point { Point }
import ../rules/ledger { Ledger }
import ../testing/games { moves, resumed }
import ../testing/reading { has_points, is_at, points_so_far }
import ../testing/steps { choose, nudge_and_serve, put, serve }

with test_tabs

test "a flawless banquet has each task once, and earns the highest post" {
  set_time_limit(2m)
  tab = open_tab("/?banquet=4242")
  var titles = Set<Text>()
  for i, course in Banquet(4242).courses {
    titles.add(tab.texts(css("h1"))[0])
    serve(tab, course.layout.answer)
    tab.click(if i < 7 { "Next course" } else { "See your card" })
  }

  expect titles.size == 8 and tab.texts(css(".total")) == ["800 / 800"]
  expect tab.is_visible("Grand Master of Ceremonies")
  expect tab.is_visible("Nothing. The middle never fooled you.")
}

test "reloading during a construction doesn't buy a second try" {
  tab = resumed(1)
  put(tab, moves[1])
  tab.click("Pour the tea")
  tab.reload()
  expect tab.texts(css("h1")) == ["The Cloth"]
  expect points_so_far(tab) == ["13", "14"]
}

test "two tabs share a banquet, and a half-made move doesn't leak into the next course" {
  first = resumed(1)
  second = open_tab("/?banquet=1")
  put(second, Point { x: 375.0, y: 355.0 })
  serve(first, moves[1])
  expect second.texts(css("h1")) == ["The Cloth"] and second.is_disabled("Unfold the cloth")
}

test "a tab that missed the news can't replace a placement" {
  tab = resumed(1)
  behind = tab.stored(:local, "ledger")
  serve(tab, moves[1])
  ahead = tab.stored(:local, "ledger")
  tab.store(:local, "ledger", behind)
  tab.reload()
  tab.store(:local, "ledger", ahead, is_heard: false)
  serve(tab, Point { x: 375.0, y: 355.0 })
  expect tab.texts(css(".points")) == ["14 / 100"] and is_at(tab, ".piece", 400.0, 300.0)
}

// The turns begin a banquet, go on with the other tab's, return to an old one, and finish it.
test "whichever tab serves at whichever banquet, one placement is saved and no other is touched" {
  set_time_limit(2m)
  (first, second) = (resumed(6), open_tab("/?banquet=2"))
  for (is_first, number) in [(false, 2), (true, 2), (true, 1), (true, 3), (false, 1), (false, 3)] {
    tab = if is_first { first } else { second }
    before = json.decode<Ledger>(tab.stored(:local, "ledger") else "")
    tab.visit("/?banquet={number}")
    nudge_and_serve(tab)
    after = json.decode<Ledger>(tab.stored(:local, "ledger") else "")
    for other in 1..=3 {
      (kept, now) = (before.served(other), after.served(other))
      expect now.size == kept.size + (if other == number { 1 } else { 0 })
      expect now[..kept.size] == kept
    }
  }
}

test "the game goes on when nothing can be saved" {
  tab = resumed(0)
  tab.set_storage_full(true)
  for course in 0..2 {
    serve(tab, moves[course])
    tab.click("Next course")
  }

  expect has_points(tab, 27)
}

test "a ledger that can't be read is treated as empty" {
  tab = resumed(3)
  tab.store(:local, "ledger", "not a ledger")
  tab.reload()
  expect tab.texts(css("h1")) == ["The Runner"]
}

const unreadable = "Your saved banquets couldn't be read, so you're starting afresh."

fn with_ledger(text: Str) -> BrowserTab {
  tab = open_blank_tab()
  tab.store(:local, "ledger", text)
  tab
}

test "a player is told that her saves can't be read, until she serves a course" {
  expect not open_tab(each("/", "/?banquet=1"), browser: "new").is_visible(unreadable)
  tab = with_ledger("garbage")
  for address in ["/", "/?banquet=1", "/?banquet=1&friend=1-2-3-4-5-6-7-8", "/?banquet=1"] {
    tab.visit(address)
    expect tab.is_visible(unreadable) and tab.stored(:local, "ledger") == "garbage"
  }

  nudge_and_serve(tab)
  expect not tab.is_visible(unreadable) and tab.stored(:local, "ledger.unread") == "garbage"
  for address in ["/?banquet=1", "/"] {
    tab.visit(address)
    expect not tab.is_visible(unreadable)
  }
}

// This is a ledger as the page has always written it.
const old_save = `{"sittings":[[1,[{"x":528.5,"y":337},{"x":400,"y":300}]]]}`

test "a saved game either opens as it was, or the player is told" {
  text = each(
    old_save,
    "",
    "[]",
    old_save[..30],
    old_save.replace("400", "900"),
    old_save.replace("[[1,", "[[0,"),
  )
  tab = with_ledger(text)
  tab.visit("/")
  expect tab.is_visible(unreadable) == (text != old_save)
  tab.visit("/?banquet=1")
  expect tab.is_visible(unreadable) == (text != old_save)
  expect tab.texts(css(".masthead b")) == [if text == old_save { "27 points" } else { "0 points" }]
}

test "the notice goes once a course is served, even if that can't be saved" {
  tab = with_ledger("garbage")
  tab.set_storage_full(true)
  tab.visit("/?banquet=1")
  expect tab.is_visible(unreadable)
  nudge_and_serve(tab)
  for target in ["Skip to the verdict", "Next course", "A Table Without a Head"] {
    choose(tab, target)
    expect not tab.is_visible(unreadable)
  }
}

test "the notice is in view on a phone" {
  tab = with_ledger("garbage")
  tab.visit(each("/", "/?banquet=1"))
  tab.resize(390, 700)
  notice = tab.bounding_box(css(".alert", text: unreadable))
  expect notice.y >= 0.0 and notice.y + notice.height <= tab.bounding_box(css(".stage")).y
}

test "a tab that still has the games doesn't say that they're gone, and saves them again" {
  tab = resumed(2)
  tab.store(:local, "ledger", "garbage")
  expect not tab.is_visible(unreadable)
  nudge_and_serve(tab)
  expect json.decode<Ledger>(tab.stored(:local, "ledger") else "").served(1).size == 3
}
