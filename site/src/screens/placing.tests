import test_tabs { BrowserTab, css, open_blank_tab, open_tab }
import ../rules/figure { Kind }
import ../testing/games { at_course, layouts_of, resumed }
import ../testing/reading { is_at, position }
import ../testing/steps { go_on, put }

with test_tabs

// Banquet 1 begins with the runner, and then has the teapot.
fn at_the_teapot() -> BrowserTab {
  tab = open_tab("/?banquet=1")
  put(tab, Point { x: 500.0, y: 280.0 })
  tab.click("Lay the runner")
  tab.click("Skip to the verdict")
  tab.click("Next course")
  tab
}

test "nothing can be served until it has been moved" {
  tab = at_the_teapot()
  expect tab.is_disabled("Pour the tea")
  tab.press("enter")
  expect tab.texts(css("h1")) == ["The Teapot"]
  put(tab, Point { x: 400.0, y: 300.0 })
  expect tab.is_enabled("Pour the tea") and is_at(tab, ".piece", 400.0, 300.0)
}

test "a dish follows a drag, stops at the table's edge, and stays once it's let go" {
  tab = at_the_teapot()
  tab.point_at(css(".playable"), 400.0, 300.0)
  tab.pointer_down()
  tab.point_at(css(".playable"), 790.0, 300.0)
  expect 670.0 < position(tab, ".piece").x < 690.0
  tab.point_at(css(".playable"), 300.0, 420.0)
  tab.pointer_up()
  tab.point_at(css(".playable"), 500.0, 200.0)
  expect is_at(tab, ".piece", 300.0, 420.0)
}

test "the arrow keys move a dish, finely with Shift" {
  tab = at_the_teapot()
  put(tab, Point { x: 400.0, y: 300.0 })
  for key in ["right", "right", "up", "shift+down", "shift+down", "shift+left"] { tab.press(key) }
  expect is_at(tab, ".piece", 415.0, 294.0)
}

test "an arrow key with Alt or Meta is left to the browser" {
  tab = at_the_teapot()
  put(tab, Point { x: 400.0, y: 300.0 })
  for key in ["alt+right", "meta+right"] {
    tab.press(key)
    expect is_at(tab, ".piece", 400.0, 300.0)
  }

  tab.press("right")
  expect is_at(tab, ".piece", 408.0, 300.0)
}

test "on a track, a key takes a whole step and its opposite takes it back" {
  tab = open_tab("/?banquet=1")
  put(tab, Point { x: 504.0, y: 278.0 })
  before = position(tab, ".piece")
  tab.press("down")
  after = position(tab, ".piece")
  expect after.y > before.y and after.distance(before).is_near(8.0, 0.05)
  tab.press("up")
  expect position(tab, ".piece") == before
}

test "a finger carries the dish from the side, and a second finger is ignored" {
  tab = at_the_teapot()
  put(tab, Point { x: 400.0, y: 300.0 })
  tab.finger_down(css(".playable"), 400.0, 350.0)
  tab.finger_down(css(".playable"), 250.0, 200.0, finger: 2)
  tab.finger_move(css(".playable"), 260.0, 220.0, finger: 2)
  tab.finger_up(finger: 2)
  tab.finger_move(css(".playable"), 420.0, 380.0)
  expect is_at(tab, ".piece", 420.0, 330.0)
}

test "an interrupted touch leaves the dish where it was, ready to be moved again" {
  tab = at_the_teapot()
  tab.finger_down(css(".playable"), 400.0, 450.0)
  tab.cancel_touch()
  expect is_at(tab, ".piece", 400.0, 450.0)
  put(tab, Point { x: 300.0, y: 300.0 })
  expect is_at(tab, ".piece", 300.0, 300.0)
}

test "the keys still work after a click on the instruction" {
  tab = at_the_teapot()
  put(tab, Point { x: 400.0, y: 300.0 })
  tab.click(css(".instruction"))
  tab.press("right")
  expect is_at(tab, ".piece", 408.0, 300.0)
  tab.press("enter")
  expect tab.is_visible("Skip to the verdict")
}

test "the keys work wherever a click has left the focus" {
  set_time_limit(2m)
  tab = at_the_teapot()
  put(tab, Point { x: 400.0, y: 300.0 })
  for i, part in [".course", ".menu-card", ".masthead", ".masthead p", ".masthead ol"] {
    tab.point_at(css(part), 3.0, 3.0)
    tab.pointer_down()
    tab.pointer_up()
    tab.press("right")
    expect is_at(tab, ".piece", 408.0 + 8.0 * F64(i), 300.0)
  }
}

test "Enter serves from the table and its button, but follows a link" {
  (target, heading) = each(
    ("The table", "The Teapot"),
    ("Pour the tea", "The Teapot"),
    ("A Table Without a Head", "A Table Without a Head"),
  )
  tab = resumed(1)
  tab.press("right")
  tab.press_in(target, "enter")
  expect tab.texts(css("h1")) == [heading]
  tab.visit("/?banquet=1")
  expect tab.count(css(".masthead li:not(.unserved)"))
    == if heading == "The Teapot" { 2 } else { 1 }
}

test "a ring on the piece shows when the keyboard's focus is on the table" {
  tab = resumed(1)
  tab.press("right")
  tab.press("tab")
  expect tab.is_focused("Pour the tea") and not tab.is_visible(css(".focus-ring"))
  tab.press("shift+tab")
  expect tab.is_visible(css(".focus-ring"))
  expect position(tab, ".focus-ring") == position(tab, ".piece")
}

test "the keys are explained, except on a touch screen" {
  expect open_tab("/?banquet=1").is_visible(css(".keys"))
  phone = open_blank_tab(browser: "phone")
  phone.add_touch_screen()
  phone.visit("/?banquet=1")
  expect phone.is_visible("Drag it to where it looks fair.") and not phone.is_visible(css(".keys"))
}

// A context menu can take the mouse's release, and the page then only hears that it lost the
// pointer.
test "a dish doesn't follow a mouse whose release was never reported" {
  tab = at_the_teapot()
  tab.point_at(css(".playable"), 400.0, 300.0)
  tab.pointer_down()
  tab.fire_event(css(".playable"), "lostpointercapture")
  tab.point_at(css(".playable"), 650.0, 300.0)
  expect is_at(tab, ".piece", 400.0, 300.0)
}

test "a click on the carpet beside the game's title doesn't leave the course" {
  tab = at_the_teapot()
  tab.resize(1280, 800)
  put(tab, Point { x: 400.0, y: 300.0 })
  tab.point_at(css(".masthead"), 400.0, 26.0)
  tab.pointer_down()
  tab.pointer_up()
  expect tab.address() == "/?banquet=1" and is_at(tab, ".piece", 400.0, 300.0)
}

test "on a warm-up, the figures and faces follow the piece" {
  tab = open_tab("/?rehearse=teapot")
  layout = layouts_of(:teapot, 1)[0]
  put(tab, layout.middle)
  reaches = layout.seats.map(seat => seat.place.distance(layout.middle))
  figures = reaches.map(reach => "{reach.to_fixed(0)} cm")
  expect tab.texts(css(".place-card")) == figures and tab.texts(css(".figures b")) == figures
  furthest = reaches.find_where(reach => reach == reaches.max()) else panic("one is furthest")
  angry = cast.guests(1, 0, 3)[furthest].title
  expect tab.name_of(css(".guest.furious")) == "{angry}, furious"
    and tab.has_text(css(".slighted"), angry)

  put(tab, layout.answer)
  level = "{layout.seats[0].place.distance(layout.answer).to_fixed(0)} cm"
  expect tab.texts(css(".place-card")) == [level, level, level]
  expect tab.count(css(".guest.content")) == 3
  tab.press("right")
  expect tab.count(css(".guest.furious")) == 1
}

const giveaways = ".gauge, .place-card, .figures, .guest:not(.watchful), .cloth:not([r='24'])"

test "only a warm-up measures before it's served, and none marks the answer or the middle" {
  set_time_limit(3m)
  kind = Kind.all[each(0..Kind.all.size)]
  tab = at_course(1, kind)
  tab.set_reduced_motion(true)
  tab.press("right")
  expect tab.count(css(giveaways)) == 0
  tab.visit("/?rehearse={kind.name}")
  for table in 0..6 {
    for key in ["right", "enter"] {
      expect (tab.count(css(giveaways)) > 0) == (table == 0)
      expect tab.count(css(".fair, .middle, .stroke")) == 0
      tab.press(key)
    }

    go_on(tab)
  }

  expect tab.is_visible("Rehearse again")
}
