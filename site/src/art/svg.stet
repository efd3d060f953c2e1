// Writes geometry in the forms that SVG's attributes take.
import ../geometry/point { Point }
import ../geometry/segment { Segment }

pub fn pair(point: Point) -> Text { "{point.x.to_fixed(2)} {point.y.to_fixed(2)}" }

pub fn line(from: Point, to: Point) -> Text { "M {pair(from)} L {pair(to)}" }
pub fn along(segment: Segment) -> Text { line(segment.from, segment.to) }
pub fn outline(corners: [Point]) -> Text { "M {corners.map(pair).join(" L ")} Z" }

pub fn moved_to(point: Point) -> Text { "translate({pair(point)})" }

// Puts a drawing's origin at a point, and turns its x axis to a direction.
pub fn aimed(point: Point, direction: Point) -> Text {
  "{moved_to(point)} rotate({direction.angle().to_degrees().to_fixed(2)})"
}
