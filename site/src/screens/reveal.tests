import test_tabs { BoundingBox, BrowserTab, becomes_true, css, wait }
import ../geometry/point { Point }
import ../rules/figure { Kind }
import ../rules/room
import ../testing/games { at_course, moves, rehearsing, resumed }
import ../testing/reading { drawn_line, has_points, is_at, obscured }
import ../testing/steps { choose, nudge_and_serve, put, serve, serve_by_keys }

with test_tabs

// Serves one course of banquet 1, and goes on to its verdict.
fn verdict_of(course: Int) -> BrowserTab {
  tab = resumed(course)
  serve(tab, moves[course])
  tab
}

data Expected { points: Str, miss: Str, sight: Str, figures: List<Text>, speaker: Str, says: Str }

const expected: List<Expected> = [
  Expected {
    points: "13",
    miss: "64",
    sight: "Taken for the middle",
    figures: ["234 cm", "267 cm"],
    speaker: "Baroness Owl",
    says: "33 cm less room than Admiral Walrus",
  },
  Expected {
    points: "14",
    miss: "61",
    sight: "Taken for the middle",
    figures: ["215 cm", "213 cm", "324 cm"],
    speaker: "Admiral Walrus",
    says: "111 cm further for my tea than Baroness Owl",
  },
  Expected {
    points: "89",
    miss: "9",
    sight: "Seen truly",
    figures: ["0 cm", "14 cm", "12 cm"],
    speaker: "Ambassador Fox",
    says: "up to Countess Cat, and I am left 14 cm",
  },
  Expected {
    points: "48",
    miss: "26",
    sight: "Close",
    figures: ["29.3°", "36.8°"],
    speaker: "Marshal Badger",
    says: "Countess Cat has 7.5° more",
  },
  Expected {
    points: "9",
    miss: "80",
    sight: "Astray",
    figures: ["321 cm", "371 cm"],
    speaker: "Marshal Badger",
    says: "50 cm closer to Consul Hare",
  },
  Expected {
    points: "93",
    miss: "7",
    sight: "Seen truly",
    figures: ["117.2°", "121.9°", "120.9°"],
    speaker: "Admiral Walrus",
    says: "4.7° thinner than the one for Consul Hare",
  },
  Expected {
    points: "7",
    miss: "90",
    sight: "Taken for the middle",
    figures: ["75.1°", "104.9°"],
    speaker: "Baroness Owl",
    says: "Admiral Walrus has 29.8° more",
  },
  Expected {
    points: "84",
    miss: "11",
    sight: "Seen truly",
    figures: ["48.5%", "51.5%"],
    speaker: "Ambassador Fox",
    says: "Baroness Owl gets more than I do, by 3.0%",
  },
]

test "each course's figures, points and complaint are the ones worked out by hand" {
  set_time_limit(2m)
  course = each(0..8)
  (tab, want) = (verdict_of(course), expected[course])
  expect tab.texts(css(".points")) == ["{want.points} / 100"]
  expect tab.texts(css(".miss")) == ["{want.miss} cm from the fair spot"]
  expect tab.texts(css(".sight")) == [want.sight]
  expect tab.texts(css(".figures b")) == want.figures
    and tab.texts(css(".place-card")) == want.figures
  expect tab.texts(css("figcaption")) == [want.speaker]
    and tab.has_text(css("blockquote"), want.says)
  expect tab.has_text(css(".slighted"), want.speaker)
  expect tab.name_of(css(".guest.furious")) == "{want.speaker}, furious"
}

test "the table shows the piece, the fair spot, the middle and a tape to each chair" {
  tab = verdict_of(1)
  expect is_at(tab, ".piece", 400.0, 300.0)
  expect is_at(tab, ".stage > svg .fair", 374.8, 355.5)
  expect is_at(tab, ".stage > svg .middle", 430.4, 298.8)
  expect tab.count(css(".tape")) == 3 and tab.texts(css(".outcry")) == ["Mutiny!"]
}

test "the cloth stays folded until it's served, and then reaches the nearest edge" {
  tab = resumed(2)
  put(tab, moves[2])
  expect tab.attribute(css(".cloth"), "r") == "24"
  tab.press("enter")
  expect (tab.attribute(css(".cloth"), "r")?.to_float() else 0.0).is_near(141.15, 0.1)
}

test "putting it right contents every guest, but doesn't change the points" {
  tab = verdict_of(1)
  tab.click("Put it right")
  expect is_at(tab, ".piece", 374.8, 355.5)
  expect tab.texts(css(".figures b")) == ["266 cm", "266 cm", "266 cm"]
  expect tab.count(css(".guest.content")) == 3 and tab.count(css(".outcry")) == 0
  expect tab.texts(css(".points")) == ["14 / 100"]
  tab.click("Put it right")
  expect is_at(tab, ".piece", 400.0, 300.0) and tab.count(css(".outcry")) == 1
}

test "nobody objects to a perfect placement" {
  tab = resumed(1)
  serve(tab, Point { x: 374.8, y: 355.5 })
  expect tab.texts(css(".points")) == ["100 / 100"]
  expect tab.texts(css("figcaption")) == ["All the delegates"]
}

fn pouring() -> BrowserTab {
  tab = resumed(1)
  put(tab, moves[1])
  tab.click("Pour the tea")
  tab
}

test "the construction draws itself stroke by stroke, and only then does anyone object" {
  tab = pouring()
  expect tab.count(css(".stroke")) == 0
  wait(1s)  // The first arc is being drawn by now.
  expect tab.count(css(".stroke")) == 1 and tab.count(css(".compass")) == 1
  expect tab.has_text(css(".stages [aria-current=step]"), "Equal arcs from two chairs")
  expect tab.count(css(".guest.furious")) == 0 and tab.count(css(".stage > svg .fair")) == 0
  expect has_points(tab, 13)
  expect becomes_true(3s, () => tab.count(css(".straightedge")) == 1)
  expect becomes_true(9s, () => tab.is_visible("Next course"))
  expect tab.count(css(".stroke")) == 7 and tab.count(css(".ruled")) == 2
  expect tab.count(css(".guest.furious")) == 1 and tab.count(css(".compass")) == 0
  expect has_points(tab, 27)
}

test "drawing it again starts from a blank table, with the piece where the player left it" {
  tab = verdict_of(1)
  tab.click("Put it right")
  tab.click("Draw it again")
  expect tab.count(css(".stroke")) == 0 and is_at(tab, ".piece", 400.0, 300.0)
  expect becomes_true(12s, () => tab.is_visible("Next course"))
  expect tab.texts(css(".points")) == ["14 / 100"]
}

test "neither a double click nor a held Enter rushes past the verdict" {
  tab = pouring()
  tab.resize(390, 700)  // At this size, the next button appears in the very same place.
  tab.double_click("Skip to the verdict")
  expect tab.is_visible("Next course")
  tab.click("Draw it again")
  tab.key_down("enter")
  for _ in 0..3 { tab.key_repeat("enter") }
  tab.key_up("enter")
  expect tab.is_focused("Next course")
}

test "someone who prefers less motion gets the finished drawing at once" {
  tab = resumed(1)
  tab.set_reduced_motion(true)
  put(tab, moves[1])
  tab.click("Pour the tea")
  expect tab.is_visible("Next course") and tab.count(css(".stroke")) == 7
}

test "the ruled lines cross at the fair spot, and a tape in the walrus's color runs to his chair" {
  tab = verdict_of(1)
  fair = Point { x: 374.8, y: 355.5 }
  for nth in [3, 6] {
    expect drawn_line(tab, ".stroke:nth-child({nth})").nearest(fair).distance(fair) < 0.1
  }

  tape = drawn_line(tab, ".gauge[stroke='#93cfff'] .tape")
  expect tape.from.distance(Point { x: 357.6, y: 621.0 }) < 0.1 and tape.to.distance(moves[1]) < 0.1
}

test "the runner's hem goes from its pin to where it was left" {
  hem = drawn_line(verdict_of(0), ".hem")
  expect hem.from == Point { x: 202.0, y: 421.0 } and hem.to.distance(moves[0]) < 0.1
}

test "a phone shows all of the verdict on banquet 9's cake" {
  tab = at_course(9, :cake)
  tab.resize(390, 700)
  serve(tab, Point { x: 380.0, y: 330.0 })
  expect tab.texts(css(".points")) == ["13 / 100"] and tab.texts(css(".sight")) == ["Astray"]
  expect tab.texts(css(".objection :is(blockquote, figcaption)")) == [
    "“My slice is 45.7° thinner than the one for Countess Cat. Empires have fallen for less.”",
    "Marshal Badger",
  ]
  expect tab.is_visible("Next course") and obscured(tab, 390, 700) is none
}

test "a phone on its side shows all of the verdict on banquet 1's tea" {
  (width, height) = each((844, 340), (667, 330))
  tab = resumed(0)
  tab.resize(width, height)
  serve(tab, moves[0])
  choose(tab, "Next course")
  serve(tab, moves[1])
  expect tab.texts(css(".points")) == ["14 / 100"]
  expect tab.texts(css(".sight")) == ["Taken for the middle"] and tab.count(css(".guest")) == 3
  expect tab.is_visible("Next course") and obscured(tab, width, height) is none
}

// The least phone, two larger ones, and the squarest windows on each side of a change of layout.
const upright: List<(Int, Int)> = [
  (390, 700), (430, 740), (412, 915), (600, 700), (699, 700), (860, 861), (861, 862),
]

// Phones on their sides, the narrowest and a wide window on each side of a change of layout, the
// squarest ones, and a laptop.
const sideways: List<(Int, Int)> = [
  (667, 330), (844, 340), (667, 375), (932, 430), (1920, 330), (667, 560), (667, 561), (1280, 561),
  (667, 640), (667, 641), (1280, 641), (667, 666), (667, 667), (861, 860), (1366, 700),
]

fn expect_full_view(tab: BrowserTab, windows: [(Int, Int)]) {
  for (width, height) in windows {
    tab.resize(width, height)
    tab.scroll_by(css(".onward"), 0.0, -2000.0)
    expect obscured(tab, width, height) is none
  }
}

test "every task's verdict is in full view either way up, whoever objects, and saved or not" {
  set_time_limit(3m)
  tab = at_course(9999, Kind.all[each(0..Kind.all.size)])
  tab.visit("/?banquet=9999&friend=99-99-99-99-99-99-99-99")  // This is as long as a masthead gets.
  tab.set_frame_rate(4)
  tab.set_storage_full(each(false, true))
  serve_by_keys(tab)
  for is_opposed in [true, false] {
    expect tab.is_visible("All the delegates") != is_opposed
    expect_full_view(tab, upright + sideways)
    tab.click("Put it right")
  }
}

test "so is the verdict of every task's warm-up, and of a table that counts" {
  set_time_limit(3m)
  tab = rehearsing(Kind.all[each(0..Kind.all.size)], [])
  tab.resize(390, 700)
  tab.set_reduced_motion(true)
  tab.set_storage_full(each(false, true))
  for table in 0..2 {
    nudge_and_serve(tab)
    expect tab.count(css(".points")) == table and tab.count(css(".outcry")) == 1
    expect obscured(tab, 390, 700) is none
    expect_full_view(tab, [(667, 330), (844, 340), (390, 700)])
    choose(tab, "Next table")
  }
}

// With less motion, no short screen of drawing comes between the card and the verdict.
test "a verdict comes into view, however far the page had been scrolled" {
  is_reduced = each(false, true)
  (width, height) = each((390, 700), (667, 330))
  tab = resumed(8)
  tab.resize(width, height)
  tab.set_reduced_motion(is_reduced)
  tab.scroll_by(css(".masthead"), 0.0, 600.0)
  tab.click(css(".tiles li:last-child button"))
  if not is_reduced {
    tab.scroll_by(css(".onward"), 0.0, 600.0)
    tab.click("Skip to the verdict")
  }

  expect obscured(tab, width, height) is none and tab.bounding_box(css(".masthead")).y == 0.0
}

// A box takes no notice of a clip, so a clipped stroke's is cut to the clip's top and bottom here.
fn inked(tab: BrowserTab) -> List<BoundingBox> {
  boxes = tab.bounding_boxes(css(".stroke"))
  if tab.count(css("[clip-path='url(#room)'] .stroke")) == 0 { return boxes }
  stage = tab.bounding_box(css(".stage > svg"))
  [y, height] = ["y", "height"].map(name => {
    units = tab.attribute(css("#room rect"), name)?.to_float() else panic("the clip has no {name}")
    units * stage.height / room.height
  }) else panic("there are two")

  boxes.map(box => {
    (top, bottom) = (max(box.y, stage.y + y), min(box.y + box.height, stage.y + y + height))
    BoundingBox { ..box, y: top, height: max(bottom - top, 0.0) }
  })
}

fn are_words_crossed(tab: BrowserTab) -> Bool {
  lines = inked(tab)
  tab.bounding_boxes(css(".masthead > *, .legend"))
    .any(text => lines.any(line => line.overlaps(text)))
}

test "banquet 8's cake and border keep their lines off the masthead and the legend" {
  tab = at_course(8, each(Kind.cake, Kind.border))
  serve(tab, room.center)
  wait(1s)  // The camera has come back in by now.
  expect not are_words_crossed(tab)
}

test "no task's lines cross those words in any shape of window, while they're drawn or after" {
  set_time_limit(2m)
  tab = at_course(8, Kind.all[each(0..Kind.all.size)])
  tab.set_frame_rate(10)
  nudge_and_serve(tab)
  expect becomes_true(12s, () => tab.count(css(".stage > svg .fair")) == 1)
  expect tab.is_visible("Skip to the verdict") and not are_words_crossed(tab)
  wait(2s)  // The drawing ends, and the camera comes back in.
  for (width, height) in [(1920, 1080), (390, 700), (844, 390), (667, 330), (568, 320)] {
    tab.resize(width, height)
    expect tab.is_visible(css(".legend")) and not are_words_crossed(tab)
  }
}
