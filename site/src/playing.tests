// Steps that the page tests share.
import test_tabs { BrowserTab, css, wait }
import ./geometry/point { Point }
import ./geometry/segment { Segment }
import ./rules/figure { Kind }
import ./rules/rehearsal
import ./testing/games { layouts_of }

pub fn put(tab: BrowserTab, place: Point) {
  tab.point_at(css(".playable"), place.x, place.y)
  tab.pointer_down()
  tab.pointer_up()
}

// Where the element's transform, which begins "translate(X Y)", has put it.
pub fn position(tab: BrowserTab, selector: Str) -> Point {
  transform = tab.attribute(css(selector), "transform") else panic("it has no transform")
  numbers = transform.replace("translate(", "").replace(")", "").words().list()
  Point { x: numbers[0].to_float() else panic("no x"), y: numbers[1].to_float() else panic("no y") }
}

pub fn is_at(tab: BrowserTab, selector: Str, x: F64, y: F64) -> Bool {
  position(tab, selector).distance(Point { x, y }) < 1.0
}

// Reads back a path of the form "M X Y L X Y".
pub fn drawn_line(tab: BrowserTab, selector: Str) -> Segment {
  numbers =
    (tab.attribute(css(selector), "d") else "").words().list().filter_map(word => word.to_float())
  [x1, y1, x2, y2] = numbers else panic("that isn't a line")
  Segment { from: Point { x: x1, y: y1 }, to: Point { x: x2, y: y2 } }
}

// Plays a whole rehearsal to its card, missing by these distances.
pub fn rehearse(tab: BrowserTab, kind: Kind, number: Int, misses: [Int]) {
  for table, layout in layouts_of(kind, number) {
    serve(tab, rehearsal.missed_by(layout, misses[table]))
    wait(1s)  // A quicker press would be taken for a double one.
    tab.click(if table < 5 { "Next table" } else { "See your card" })
  }
}

// Serves a course, and goes straight to its verdict.
pub fn serve(tab: BrowserTab, place: Point) {
  put(tab, place)
  tab.press("enter")
  tab.click("Skip to the verdict")
}

// Names a part of the verdict that's out of the window, or that another part covers.
pub fn obscured(tab: BrowserTab, width: Int, height: Int) -> Text? {
  var parts: List<Text> = [
    ".stage > svg", ".points, .unscored", ".score .sight", "blockquote", "figcaption", ".onward",
  ]
  if tab.count(css(".alert")) > 0 { parts.push(".alert") }
  boxes = parts.map(part => tab.bounding_box(css(part)))
  for guest in tab.bounding_boxes(css(".guest")) {
    if guest.y < 0.0 or guest.y + guest.height > F64(height) { return "a guest is out of view" }
  }

  for i, box in boxes {
    is_across = box.x >= 0.0 and box.x + box.width <= F64(width)
    is_down = box.y >= 0.0 and box.y + box.height <= F64(height)
    if not (is_across and is_down) { return "{parts[i]} is out of view" }
    if boxes[..i].find_where(other => other.overlaps(box)) is some(under) {
      return "{parts[i]} covers {parts[under]}"
    }
  }

  none
}
