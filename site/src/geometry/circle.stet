import ./point { Point, heading }
import ./segment { Segment }

pub data Circle { center: Point, radius: F64 }

pub fn through(center: Point, point: Point) -> Circle {
  Circle { center, radius: center.distance(point) }
}

pub fn Circle.at(self, angle: F64) -> Point { @center + heading(angle) * @radius }

// Where the circle cuts a segment's whole line, as a chord that runs the same way as the segment.
pub fn Circle.chord(self, line: Segment) -> Segment {
  depth = line.depth(@center)
  if depth.abs() >= @radius { panic("the line misses the circle") }
  half = line.direction() * (@radius * @radius - depth * depth).sqrt()
  Segment { from: line.foot(@center) - half, to: line.foot(@center) + half }
}

// The chord between the two points where the circles cross. Looking from this center to the other,
// it runs from left to right.
pub fn Circle.common_chord(self, other: Circle) -> Segment {
  axis = Segment { from: @center, to: other.center }
  excess = (@radius * @radius - other.radius * other.radius) / (axis.length() * axis.length())
  foot = axis.at((1.0 + excess) / 2.0)
  @chord(Segment { from: foot, to: foot + axis.inward() })
}
