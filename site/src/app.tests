import test_tabs { css }
import ./playing { moves, resumed, serve }

with test_tabs

test "every screen fits a phone, and the verdict leaves the table in view" {
  (width, height) = each((360, 700), (844, 390))
  tab = resumed(7, address: "/")
  tab.resize(width, height)
  expect not tab.overflows_horizontally(css("html"))
  tab.visit("/?banquet=1")
  serve(tab, moves[7])
  table = tab.bounding_box(css(".stage > svg"))
  expect table.y >= 0.0 and table.y + table.height <= F64(height)
  expect not tab.overflows_horizontally(css("html"))
  tab.click("See your card")
  expect not tab.overflows_horizontally(css(".results"))
}

test "a card that's taller than the window can be scrolled" {
  tab = resumed(8)
  tab.resize(360, 700)
  tab.scroll_by(css("h1"), 0.0, 400.0)
  expect tab.bounding_box(css("h1")).y < 0.0
}

test "nothing breaks under random use" {
  set_time_limit(3m)
  tab = resumed(each(0, 7, 8))
  tab.set_frame_rate(10)
  tab.run_random_steps(40)
  expect tab.count(css("h1")) == 1
}
