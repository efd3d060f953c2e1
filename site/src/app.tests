import test_tabs { css, in_row, open_tab }
import ./testing/games { moves, perfect, rehearsing, resumed }
import ./testing/steps { choose, choose_by_keys, serve, serve_and_go_on, tab_to }

with test_tabs

test "README.md's example runs as shown" {
  set_time_limit(2m)
  tab = open_tab("/?banquet=1")
  expect tab.texts(css("h1")) == ["The Runner"]
  for _ in 0..30 { tab.press("down") }
  tab.press("enter")
  tab.click("Skip to the verdict")
  expect tab.texts(css(".points, .sight, .miss, figcaption"))
    == ["25 / 100", "Taken for the middle", "43 cm from the fair spot", "Baroness Owl"]
  expect tab.has_text(css("blockquote"), "I have 22 cm less room than Admiral Walrus.")
  for target in ["Put it right", "Next course"] { choose(tab, target) }
  for place in moves[1..] { serve_and_go_on(tab, place) }
  expect tab.texts(in_row("Parallel lines", css(".pull"))) == ["66%"]
}

test "every screen fits a phone, and the verdict leaves the table in view" {
  (width, height) = each((360, 700), (844, 390))
  tab = resumed(7, address: "/")
  tab.resize(width, height)
  expect not tab.overflows_horizontally(css("html"))
  tab.visit("/?banquet=1")
  serve(tab, moves[7])
  table = tab.bounding_box(css(".stage > svg"))
  expect table.y >= 0.0 and table.y + table.height <= F64(height)
  expect not tab.overflows_horizontally(css("html"))
  tab.click("See your card")
  expect not tab.overflows_horizontally(css(".results"))
}

test "a card that's taller than the window can be scrolled" {
  tab = resumed(8)
  tab.resize(360, 700)
  tab.scroll_by(css("h1"), 0.0, 400.0)
  expect tab.bounding_box(css("h1")).y < 0.0
}

test "all that a mouse can do, from the invitation to a challenge, can be done by keys" {
  set_time_limit(2m)
  tab = open_tab("/")
  tab.set_frame_rate(4)
  choose_by_keys(tab, "Lay today's banquet")
  for course in 0..8 {
    for key in ["right", "down"] { tab.press(key) }
    for target in ["The table", "Skip to the verdict", "Put it right", "Draw it again"] {
      choose_by_keys(tab, target)
    }

    choose_by_keys(tab, "Skip to the verdict")
    choose_by_keys(tab, if course < 7 { "Next course" } else { "See your card" })
  }

  for target in [css(".tiles li:last-child button"), "Skip to the verdict", "See your card"] {
    choose_by_keys(tab, target)
  }

  choose_by_keys(tab, "Challenge a friend")
  tab_to(tab, css(".letter"))
  expect tab.value(css(".letter")) == tab.copied()
  choose_by_keys(tab, "Another banquet")
  expect tab.address() == "/?banquet=59"
}

test "a rehearsal can be played by keys, from the invitation to another one" {
  set_time_limit(2m)
  tab = open_tab("/")
  tab.set_frame_rate(4)
  choose_by_keys(tab, "Rehearse the Sugar")
  for table in 0..6 {
    for key in ["right", "down"] { tab.press(key) }
    for target in ["The table", "Skip to the verdict"] { choose_by_keys(tab, target) }
    choose_by_keys(tab, if table < 5 { "Next table" } else { "See your card" })
  }

  for target in [css(".tiles li:last-child button"), "Skip to the verdict", "See your card"] {
    choose_by_keys(tab, target)
  }

  choose_by_keys(tab, "Rehearse again")
  expect tab.address() == "/?rehearse=sugar" and tab.is_focused("The table")
}

test "a rehearsal's card and its warm-up fit a phone" {
  (width, height) = each((360, 700), (844, 390))
  tab = rehearsing(:cake, List.filled(10, perfect))
  tab.resize(width, height)
  expect not tab.overflows_horizontally(css("html"))
  tab.visit("/?rehearse=cake&card=10")
  expect tab.count(css(".history li")) == 10 and not tab.overflows_horizontally(css(".results"))
}

test "nothing breaks under random use of a rehearsal" {
  set_time_limit(3m)
  tab = rehearsing(:cloth, [perfect[..each(0, 5)]])
  tab.set_frame_rate(10)
  tab.run_random_steps(40)
  expect tab.count(css("h1")) == 1
}

test "nothing breaks under random use" {
  set_time_limit(3m)
  tab = resumed(each(0, 7, 8))
  tab.set_frame_rate(10)
  tab.run_random_steps(40)
  expect tab.count(css("h1")) == 1
}
