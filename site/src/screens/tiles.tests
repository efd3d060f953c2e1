import test_tabs { BrowserTab, css }
import ../art/svg
import ../rules/banquet { Banquet }
import ../rules/figure { Kind }
import ../testing/games { after, layouts_of, perfect, pulled, rehearsal_card, rehearsing }
import ../testing/reading { drawn_line, is_at }

with test_tabs

// Whatever a sketch draws last is on top of all the rest.
fn topmost(course: Int) -> Text {
  ".tiles li:nth-child({course + 1}) .tile > svg > :last-child"
}

test "the marks don't hide where banquet 8's cake was put" {
  cake = Banquet(8).courses[5].layout
  place = cake.answer.toward(cake.middle, 0.4)
  expect is_at(after(8, pulled(8, 0.4)), topmost(5), place.x, place.y)
}

test "in every sketch the piece is on top, and both marks show round it, even if it's on one" {
  pull = each(0.0, 0.5, 1.0)
  tab = after(8, pulled(8, pull))
  tab.resize(390, 700)
  for i, course in Banquet(8).courses {
    place = course.layout.answer.toward(course.layout.middle, pull)
    expect is_at(tab, topmost(i), place.x, place.y)
    piece = tab.bounding_box(css(topmost(i)))
    expect piece.width >= 5.0
    for mark in [".fair", ".middle"] {
      expect tab.bounding_box(css(".tiles li:nth-child({i + 1}) {mark}")).width >= piece.width + 3.0
    }
  }
}

fn sketch(index: Int) -> Text { ".tiles li:nth-child({index + 1}) .tile > svg" }

// The selector for what an element's attribute, such as "url(#room)", refers to.
fn referred_to(tab: BrowserTab, selector: Str, attribute: Str) -> Text {
  url = tab.attribute(css(selector), attribute) else panic("it has no {attribute}")
  "[id='{url.replace("url(#", "").replace(")", "")}']"
}

test "on three Runner rehearsals' cards, each runner goes from edge to edge of its own table" {
  number = each(1..=3)
  tab = rehearsing(:runner, List.filled(3, perfect))
  tab.visit("/?rehearse=runner&card={number}")
  expect tab.texts(css(".total")) == ["Average 100"]
  for i, layout in layouts_of(:runner, number)[1..] {
    // The runner is drawn too long, and then cut to the first shape on the page that has this id.
    clip = referred_to(tab, "{sketch(i)} g:has(> .runner)", "clip-path")
    expect tab.count(css(clip)) == 1
    expect tab.attribute(css("{clip} path"), "d") == svg.outline(layout.table.corners)
    runner = drawn_line(tab, "{sketch(i)} .runner")
    for end in [runner.from, runner.to] { expect layout.table.clearance(end) < -28.0 }
  }
}

// The attributes by which one part of an SVG can take its look from another.
const references = ["clip-path", "mask", "filter", "fill", "stroke", "marker-start", "marker-end"]

fn expect_own_sketches(tab: BrowserTab, layouts: [Layout]) {
  expect tab.count(css(".tile")) == layouts.size
  for i, layout in layouts {
    expect tab.attribute(css("{sketch(i)} .wood"), "d") == svg.outline(layout.table.corners)
    expect is_at(tab, "{sketch(i)} .piece", layout.answer.x, layout.answer.y)
    for attribute in references {
      referrer = "{sketch(i)} [{attribute}^='url(']"
      if tab.count(css(referrer)) == 0 { continue }
      part = referred_to(tab, referrer, attribute)
      expect tab.count(css(part)) == 1 and tab.count(css("{sketch(i)} {part}")) == 1
    }
  }
}

test "every sketch of every task has its own table and piece, and takes nothing from another" {
  set_time_limit(2m)
  kind = Kind.all[each(0..Kind.all.size)]
  tab = rehearsal_card(kind, [perfect])
  expect_own_sketches(tab, layouts_of(kind, 1)[1..])
}

test "so does every sketch on a banquet's card" {
  expect_own_sketches(after(8, pulled(8, 0.0)), Banquet(8).courses.map(course => course.layout))
}
