import test_tabs { becomes_true, css, open_blank_tab, open_tab, role, wait }
import ../rules/room
import ../testing/games { rehearsing }
import ../testing/reading { masthead, points_so_far }
import ../testing/steps { nudge_and_serve, put }

with test_tabs

// The tests' clock starts on 1 March, which is the 60th day of 2027.
test "the invitation leads to today's banquet, and offers to return to it" {
  tab = open_tab("/")
  tab.click("Lay today's banquet")
  expect tab.address() == "/?banquet=60"
  put(tab, room.center)
  tab.press("enter")
  tab.click("A Table Without a Head")
  tab.click("Return to today's banquet")
  expect tab.count(css(".masthead li:not(.unserved)")) == 1 and tab.count(css(".playable")) == 1
}

test "a tab that's left open overnight offers the new day's banquet" {
  tab = open_tab("/")
  tab.hide()
  wait(16h)
  tab.show()
  expect tab.attribute(role(:link, "Lay today's banquet"), "href") == "?banquet=61"
}

test "a banquet can be chosen by its number, but only one that exists" {
  tab = open_tab("/")
  for typed in ["", "0", "10000", "tea"] {
    tab.type(css("#number"), typed)
    tab.click("Sit down")
    expect tab.address() == "/"
  }

  tab.type(css("#number"), "9999")
  tab.click("Sit down")
  expect masthead(tab) == "Banquet 9999 · 0 points"
}

test "a link to a banquet that doesn't exist says so" {
  expect open_tab("/").count(role(:alert)) == 0
  tab = open_tab("/?banquet={each("0", "10000", "tea")}")
  expect tab.texts(role(:alert)) == ["That link's banquet doesn't exist. They run from 1 to 9999."]
}

test "the demonstration gives offense, puts it right, and goes on to another table" {
  tab = open_tab("/")
  tab.set_frame_rate(10)
  expect tab.count(css(".guest.furious")) == 1 and tab.count(css(".cloth")) == 0
  expect becomes_true(12s, () => tab.count(css(".guest.content")) == 3)
  expect becomes_true(5s, () => tab.count(css(".cloth")) == 1)
}

test "with less motion, the demonstration shows its first table put right, and keeps to it" {
  tab = open_blank_tab()
  tab.set_reduced_motion(true)
  tab.visit("/")
  table = tab.attribute(css(".wood"), "d")
  for time in [0s, 20s] {
    wait(time)  // With motion, it would have gone on to another table after four seconds.
    expect tab.count(css(".guest.content")) == 3 and tab.count(css(".compass")) == 0
    expect tab.texts(css(".place-card")) == ["254 cm", "254 cm", "254 cm"]
    expect table is not none and tab.attribute(css(".wood"), "d") == table
  }
}

test "all eight tasks are offered, and today's banquet is still the one main button" {
  set_time_limit(2m)
  tab = open_tab("/")
  expect tab.texts(css(".primary")) == ["Lay today's banquet"]
  for name in ["Teapot", "Sugar", "Cloth", "Cake", "Corner", "Candle", "Runner", "Border"] {
    tab.click("Rehearse the {name}")
    expect tab.address() == "/?rehearse={name.lower_ascii()}"
      and tab.texts(css("h1")) == ["The {name}"]
    tab.back()
  }
}

test "a rehearsal is still there after a banquet's course and another task's warm-up" {
  set_time_limit(2m)
  tab = rehearsing(:candle, [[20, 0]])
  tab.click("A Table Without a Head")
  for way_in in ["Lay today's banquet", "Rehearse the Cloth"] {
    tab.click(way_in)
    nudge_and_serve(tab)
    tab.click("A Table Without a Head")
  }

  tab.click("Rehearse the Candle")
  expect tab.texts(css(".brief .eyebrow")) == ["Table 2 of 5 · A right angle"]
  expect points_so_far(tab) == ["100"]
}

test "the notice of an unknown task is in view on a phone, and so is today's banquet" {
  tab = open_tab("/?rehearse=soup")
  tab.resize(390, 700)
  (notice, button) = (tab.bounding_box(role(:alert)), tab.bounding_box(css(".primary")))
  expect notice.y >= 0.0
    and notice.y + notice.height <= button.y
    and button.y + button.height <= 700.0
}
