// What a player sees, for the page tests.
import test_tabs { BoundingBox, BrowserTab, css }
import ../geometry/point { Point }
import ../geometry/segment { Segment }

// Whether a piece is waiting to be served at the table of this name, such as "Course 2 of 8".
pub fn is_laying(tab: BrowserTab, name: Str) -> Bool {
  tab.texts(css(".brief .eyebrow"))[0].starts_with("{name} · ") and tab.count(css(".playable")) == 1
}

// The figures in the masthead's circles.
pub fn points_so_far(tab: BrowserTab) -> List<Text> {
  tab.texts(css(".masthead li:not(.unserved)"))
}

// The words at the masthead's end, such as "Banquet 1 · 0 points".
pub fn masthead(tab: BrowserTab) -> Text {
  [words] = tab.texts(css(".masthead p")) else panic("there's one masthead")
  words
}

pub fn has_points(tab: BrowserTab, points: Int) -> Bool {
  tab.texts(css(".masthead b")) == ["{points} points"]
}

// Whether the record covers this many, such as "2 banquets".
pub fn is_over(tab: BrowserTab, banquets: Str) -> Bool {
  tab.texts(css(".record h2")) == ["Your eye, over {banquets}"]
}

// Where the element's transform, which begins "translate(X Y)", has put it.
pub fn position(tab: BrowserTab, selector: Str) -> Point {
  transform = tab.attribute(css(selector), "transform") else panic("it has no transform")
  numbers = transform.replace("translate(", "").replace(")", "").words().list()
  Point { x: numbers[0].to_float() else panic("no x"), y: numbers[1].to_float() else panic("no y") }
}

pub fn is_at(tab: BrowserTab, selector: Str, x: F64, y: F64) -> Bool {
  position(tab, selector).distance(Point { x, y }) < 1.0
}

// Reads back a path of the form "M X Y L X Y".
pub fn drawn_line(tab: BrowserTab, selector: Str) -> Segment {
  numbers =
    (tab.attribute(css(selector), "d") else "").words().list().filter_map(word => word.to_float())
  [x1, y1, x2, y2] = numbers else panic("that isn't a line")
  Segment { from: Point { x: x1, y: y1 }, to: Point { x: x2, y: y2 } }
}

fn fits(box: BoundingBox, width: Int, height: Int) -> Bool {
  0.0 <= box.x
    and box.x + box.width <= F64(width)
    and 0.0 <= box.y
    and box.y + box.height <= F64(height)
}

// Whether all of the target is inside a window of this size.
pub fn is_in_view(tab: BrowserTab, target: Str, width: Int, height: Int) -> Bool {
  fits(tab.bounding_box(target), width, height)
}

// Names a part of the verdict that's out of the window, or that another part covers.
pub fn obscured(tab: BrowserTab, width: Int, height: Int) -> Text? {
  var parts: List<Text> = [
    ".stage > svg", ".points, .unscored", ".score .sight", "blockquote", "figcaption", ".onward",
  ]
  if tab.count(css(".alert")) > 0 { parts.push(".alert") }
  boxes = parts.map(part => tab.bounding_box(css(part)))
  for guest in tab.bounding_boxes(css(".guest")) {
    if guest.y < 0.0 or guest.y + guest.height > F64(height) { return "a guest is out of view" }
  }

  for i, box in boxes {
    if not fits(box, width, height) { return "{parts[i]} is out of view" }
    if boxes[..i].find_where(other => other.overlaps(box)) is some(under) {
      return "{parts[i]} covers {parts[under]}"
    }
  }

  none
}
