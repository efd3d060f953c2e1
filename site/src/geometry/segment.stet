import ./point { Point }

// A straight stretch between two different points.
pub data Segment { from: Point, to: Point }

pub fn Segment.length(self) -> F64 { @from.distance(@to) }
pub fn Segment.direction(self) -> Point { (@to - @from).unit() }
pub fn Segment.at(self, fraction: F64) -> Point { @from.toward(@to, fraction) }
pub fn Segment.midpoint(self) -> Point { @at(0.5) }

// The direction to the right of the segment. For a table's edge, that's into the table.
pub fn Segment.inward(self) -> Point { @direction().quarter_turn() }

// How far a point is from the segment's whole line. It's negative on the left.
pub fn Segment.depth(self, point: Point) -> F64 { (point - @from).dot(@inward()) }

// How far along a point lies, where `from` is 0 and `to` is 1.
pub fn Segment.fraction_at(self, point: Point) -> F64 {
  (point - @from).dot(@direction()) / @length()
}

// Where the perpendicular from a point meets the segment's whole line.
pub fn Segment.foot(self, point: Point) -> Point { @at(@fraction_at(point)) }

pub fn Segment.nearest(self, point: Point) -> Point { @at(@fraction_at(point).clamp(0.0, 1.0)) }

pub fn Segment.moved(self, step: Point) -> Segment {
  Segment { from: @from + step, to: @to + step }
}

// The segment with this much cut off each end. A negative amount makes it longer.
pub fn Segment.trimmed(self, amount: F64) -> Segment {
  Segment { from: @from + @direction() * amount, to: @to - @direction() * amount }
}

// Where the two whole lines cross, or none if they're parallel.
pub fn Segment.crossing(self, other: Segment) -> Point? {
  (mine, theirs) = (@to - @from, other.to - other.from)
  slant = mine.cross(theirs)
  if slant.abs() < 1e-6 { return none }
  @at((other.from - @from).cross(theirs) / slant)
}
