// Steps that the page tests share.
import json
import test_tabs { BrowserTab, css, open_blank_tab, wait }
import ./geometry/point { Point }
import ./geometry/segment { Segment }
import ./rules/banquet { Banquet, Number }
import ./rules/diary { Diary }
import ./rules/figure { Kind }
import ./rules/ledger { Ledger, Placement }
import ./rules/layout { Layout }
import ./rules/rehearsal { Rehearsal }

pub fn put(tab: BrowserTab, place: Point) {
  tab.point_at(css(".playable"), place.x, place.y)
  tab.pointer_down()
  tab.pointer_up()
}

// Where the element's transform, which begins "translate(X Y)", has put it.
pub fn position(tab: BrowserTab, selector: Str) -> Point {
  transform = tab.attribute(css(selector), "transform") else panic("it has no transform")
  numbers = transform.replace("translate(", "").replace(")", "").words().list()
  Point { x: numbers[0].to_float() else panic("no x"), y: numbers[1].to_float() else panic("no y") }
}

pub fn is_at(tab: BrowserTab, selector: Str, x: F64, y: F64) -> Bool {
  position(tab, selector).distance(Point { x, y }) < 1.0
}

// Reads back a path of the form "M X Y L X Y".
pub fn drawn_line(tab: BrowserTab, selector: Str) -> Segment {
  numbers =
    (tab.attribute(css(selector), "d") else "").words().list().filter_map(word => word.to_float())
  [x1, y1, x2, y2] = numbers else panic("that isn't a line")
  Segment { from: Point { x: x1, y: y1 }, to: Point { x: x2, y: y2 } }
}

// A way to play banquet 1. What the page should say about each was worked out separately, from the
// tables' corners.
pub const moves: List<Point> = [
  Point { x: 528.5, y: 337.0 },  // The runner goes to the simple middle.
  Point { x: 400.0, y: 300.0 },  // The teapot goes most of the way there.
  Point { x: 540.0, y: 345.0 },  // The cloth is nearly right.
  Point { x: 359.6, y: 290.8 },  // The corner is close.
  Point { x: 334.0, y: 271.3 },  // The sugar is far out, away from the middle.
  Point { x: 410.0, y: 280.0 },  // The cake is nearly right.
  Point { x: 576.5, y: 465.5 },  // The candle's ribbon goes to the simple middle.
  Point { x: 618.7, y: 423.6 },  // The border is nearly right.
]

// Opens banquet 1 with this many of those moves already saved.
pub fn resumed(served: Int, address: Str = "/?banquet=1") -> BrowserTab {
  var book = Ledger()
  for course, place in moves[..served] {
    book.serve(1, course, Placement { x: place.x, y: place.y })
  }

  opened(book, address)
}

pub fn opened(book: Ledger, address: Str) -> BrowserTab {
  tab = open_blank_tab()
  tab.store(:local, "ledger", json.encode(book))
  tab.visit(address)
  tab
}

// Opens a banquet at its course of this kind.
pub fn at_course(number: Number, kind: Kind) -> BrowserTab {
  var book = Ledger()
  for i, course in Banquet(number).courses {
    if course.kind == kind { break }
    book.serve(number, i, Placement { x: course.layout.answer.x, y: course.layout.answer.y })
  }

  opened(book, "/?banquet={number}")
}

// The misses of a flawless rehearsal.
pub const perfect: List<Int> = [0, 0, 0, 0, 0, 0]

// Opens a rehearsal of this task, after earlier ones that missed by these distances. Each list
// begins with its warm-up, and the last may be unfinished.
pub fn rehearsing(kind: Kind, played: [List<Int>]) -> BrowserTab {
  var kept = Diary()
  for misses in played { rehearsal.play(edit kept, kind, misses) }
  tab = open_blank_tab()
  tab.store(:local, "rehearsals", json.encode(kept))
  tab.visit("/?rehearse={kind.word}")
  tab
}

pub fn layouts_of(kind: Kind, number: Int) -> List<Layout> {
  Rehearsal(kind, number).tables().map(table => table.puzzle.layout)
}

// Plays a whole rehearsal to its card, missing by these distances.
pub fn rehearse(tab: BrowserTab, kind: Kind, number: Int, misses: [Int]) {
  for table, layout in layouts_of(kind, number) {
    serve(tab, rehearsal.missed_by(layout, misses[table]))
    wait(1s)  // A quicker press would be taken for a double one.
    tab.click(if table < 5 { "Next table" } else { "See your card" })
  }
}

// Serves a course, and goes straight to its verdict.
pub fn serve(tab: BrowserTab, place: Point) {
  put(tab, place)
  tab.press("enter")
  tab.click("Skip to the verdict")
}

// Names a part of the verdict that's out of the window, or that another part covers.
pub fn obscured(tab: BrowserTab, width: Int, height: Int) -> Text? {
  var parts: List<Text> = [
    ".stage > svg", ".points, .unscored", ".score .sight", "blockquote", "figcaption", ".onward",
  ]
  if tab.count(css(".alert")) > 0 { parts.push(".alert") }
  boxes = parts.map(part => tab.bounding_box(css(part)))
  for guest in tab.bounding_boxes(css(".guest")) {
    if guest.y < 0.0 or guest.y + guest.height > F64(height) { return "a guest is out of view" }
  }

  for i, box in boxes {
    is_across = box.x >= 0.0 and box.x + box.width <= F64(width)
    is_down = box.y >= 0.0 and box.y + box.height <= F64(height)
    if not (is_across and is_down) { return "{parts[i]} is out of view" }
    if boxes[..i].find_where(other => other.overlaps(box)) is some(under) {
      return "{parts[i]} covers {parts[under]}"
    }
  }

  none
}
