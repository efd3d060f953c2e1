// Steps that the page tests share.
import test_tabs { BrowserTab, css }
import ./geometry/point { Point }

pub fn put(tab: BrowserTab, place: Point) {
  tab.point_at(css(".playable"), place.x, place.y)
  tab.pointer_down()
  tab.pointer_up()
}

// Where the element's transform, which begins "translate(X Y)", has put it.
pub fn position(tab: BrowserTab, selector: Str) -> Point {
  transform = tab.attribute(css(selector), "transform") else panic("it has no transform")
  numbers = transform.replace("translate(", "").replace(")", "").words().list()
  Point { x: numbers[0].to_float() else panic("no x"), y: numbers[1].to_float() else panic("no y") }
}

pub fn is_at(tab: BrowserTab, selector: Str, x: F64, y: F64) -> Bool {
  position(tab, selector).distance(Point { x, y }) < 1.0
}
