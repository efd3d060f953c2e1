import ./point { Point }
import ./segment { Segment }

// A convex shape, whose corners go clockwise.
pub data Polygon { corners: List<Point> } where corners.size >= 3

// Corners are counted round and round, so -1 is the last.
pub fn Polygon.corner(self, index: Int) -> Point { @corners[index.floor_mod(@corners.size)] }

// The edge that leaves the corner with this index.
pub fn Polygon.edge(self, index: Int) -> Segment {
  Segment { from: @corner(index), to: @corner(index + 1) }
}

pub fn Polygon.edges(self) -> List<Segment> { List.filled_by(@corners.size, i => @edge(i)) }

// The angle inside each corner, in degrees.
pub fn Polygon.angles(self) -> List<F64> {
  List.filled_by(@corners.size, i => @corner(i).sweep(@corner(i + 1), @corner(i - 1)).to_degrees())
}

pub fn Polygon.area(self) -> F64 { @edges().sum(edge => edge.from.cross(edge.to)) / 2.0 }

// The radius of the largest circle that fits round a point. It's negative if the point is outside.
pub fn Polygon.clearance(self, point: Point) -> F64 {
  claim every radius: F64 {
    (result >= radius) == every i in 0..@corners.size { @edge(i).depth(point) >= radius }
  }

  var least = F64.infinity()
  for at, edge in @edges() {
    invariant every radius: F64 {
      radius.is_nan() or (least >= radius) == every i in 0..at { @edge(i).depth(point) >= radius }
    }

    least = min(least, edge.depth(point))
  }

  least
}

// The point itself if it's inside, and otherwise the closest point on the outline.
pub fn Polygon.nearest(self, point: Point) -> Point {
  if @clearance(point) >= 0.0 { return point }
  candidates = @edges().map(edge => edge.nearest(point))
  candidates.min_by(candidate => candidate.distance(point)) else panic("a polygon has edges")
}

// The shape with every edge moved inward by `margin`.
pub fn Polygon.inset(self, margin: F64) -> Polygon {
  corners = List.filled_by(@corners.size, i => {
    (before, after) = (@edge(i - 1).inward(), @edge(i).inward())
    @corner(i) + (before + after) * (margin / (1.0 + before.dot(after)))
  })

  Polygon { corners }
}
