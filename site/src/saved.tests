// Several tabs, some of whose saves fail.
import test_tabs { BrowserTab, css, open_tab }
import ./playing { layouts_of, moves }
import ./rules/banquet { Banquet }
import ./screens/forgetting { at_card, choose, forget_this, is_over, sit_down }

with test_tabs

const rehearsal_warning = "This device couldn't save your rehearsal."

fn answer(number: Number, course: Int) -> Point { Banquet(number).courses[course].layout.answer }

fn serve_and_go_on(tab: BrowserTab, place: Point) {
  playing.serve(tab, place)
  choose(tab, css(".onward"))
}

fn is_laying(tab: BrowserTab, name: Str) -> Bool {
  tab.texts(css(".brief .eyebrow"))[0].starts_with("{name} · ") and tab.count(css(".playable")) == 1
}

fn has_points(tab: BrowserTab, points: Int) -> Bool {
  tab.texts(css(".masthead b")) == ["{points} points"]
}

test "a tab that couldn't save a course saves it later, along with what another tab served" {
  set_time_limit(2m)
  (first, second) = (open_tab("/?banquet=9"), open_tab("/?banquet=4"))
  first.set_storage_full(true)
  serve_and_go_on(first, answer(9, 0))
  first.set_storage_full(false)
  serve_and_go_on(second, answer(4, 0))
  for course in 1..8 { serve_and_go_on(first, answer(9, course)) }
  for tab in [first, second] { tab.reload() }
  expect first.texts(css(".total")) == ["800 / 800"]
  expect is_laying(second, "Course 2 of 8") and has_points(second, 100)
}

test "a tab that couldn't forget a banquet does so later, and keeps what another tab forgot" {
  set_time_limit(2m)
  (first, second, third) = (at_card(1), open_tab("/?banquet=2"), open_tab("/?banquet=3"))
  first.set_storage_full(true)
  forget_this(first)
  first.set_storage_full(false)
  forget_this(second)
  sit_down(first, 9)
  serve_and_go_on(first, answer(9, 0))
  expect is_over(third, "1 banquet")
  first.reload()
  expect is_laying(first, "Course 2 of 8")
  for number in 1..=2 {
    second.visit("/?banquet={number}")
    expect second.texts(css("h1")) == ["You've forgotten banquet {number}"]
  }
}

test "if two tabs served the same course, the placement that's saved stands" {
  set_time_limit(2m)
  (first, second) = (open_tab("/?banquet=1"), open_tab("/?banquet=1"))
  first.set_storage_full(true)
  playing.serve(first, moves[0])
  expect has_points(first, 13)
  first.set_storage_full(false)
  playing.serve(second, answer(1, 0))
  choose(first, "Next course")
  playing.serve(first, moves[1])
  expect has_points(first, 114)
  for tab in [first, second] {
    tab.reload()
    expect is_laying(tab, "Course 3 of 8") and has_points(tab, 114)
  }
}

test "a tab that couldn't save a rehearsal saves it later, along with another tab's" {
  set_time_limit(2m)
  (first, second) = (open_tab("/?rehearse=cake"), open_tab("/?rehearse=teapot"))
  first.set_storage_full(true)
  serve_and_go_on(first, layouts_of(:cake, 1)[0].answer)
  expect first.is_visible(rehearsal_warning)
  first.set_storage_full(false)
  serve_and_go_on(second, layouts_of(:teapot, 1)[0].answer)
  serve_and_go_on(first, layouts_of(:cake, 1)[1].answer)
  expect is_laying(first, "Table 2 of 5") and not first.is_visible(rehearsal_warning)
  for tab in [first, second] { tab.reload() }
  expect is_laying(first, "Table 2 of 5") and is_laying(second, "Table 1 of 5")
}
