// Writes geometry in the forms that SVG's attributes take.
import ../geometry/circle { Circle }
import ../geometry/point { Point }
import ../geometry/segment { Segment }

pub fn pair(point: Point) -> Text { "{point.x.to_fixed(2)} {point.y.to_fixed(2)}" }

pub fn line(from: Point, to: Point) -> Text { "M {pair(from)} L {pair(to)}" }
pub fn along(segment: Segment) -> Text { line(segment.from, segment.to) }
pub fn outline(corners: [Point]) -> Text { "M {corners.map(pair).join(" L ")} Z" }

pub fn moved_to(point: Point) -> Text { "translate({pair(point)})" }

// Puts a drawing's origin at a point, and turns its x axis to a direction.
pub fn aimed(point: Point, direction: Point) -> Text {
  "{moved_to(point)} rotate({direction.angle().to_degrees().to_fixed(2)})"
}

// An arc is written in two halves, since SVG can't draw a whole circle with one.
pub fn arc(circle: Circle, start: F64, sweep: F64) -> Text {
  radius = circle.radius.to_fixed(2)
  half = "A {radius} {radius} 0 0 {if sweep > 0.0 { 1 } else { 0 }}"
  (middle, end) = (circle.at(start + sweep / 2.0), circle.at(start + sweep))
  "M {pair(circle.at(start))} {half} {pair(middle)} {half} {pair(end)}"
}
