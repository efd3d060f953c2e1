import math { pi }
import ./point { Point }

pub data Triangle { a: Point, b: Point, c: Point }

pub fn Triangle.corners(self) -> List<Point> { [@a, @b, @c] }
pub fn Triangle.centroid(self) -> Point { (@a + @b + @c) / 3.0 }

// The point that's equally far from all three corners, or none if they're nearly in a line.
pub fn Triangle.circumcenter(self) -> Point? {
  (u, v) = (@b - @a, @c - @a)
  twice_area = u.cross(v)
  if twice_area.abs() < 1000.0 { return none }
  @a + (u * v.dot(v) - v * u.dot(u)).quarter_turn() / (2.0 * twice_area)
}

// The center of the largest circle that fits inside.
pub fn Triangle.incenter(self) -> Point {
  @weighted(@b.distance(@c), @c.distance(@a), @a.distance(@b))
}

// The point from which every side spans 120°. That takes corners that go clockwise, and are each
// under 120°.
pub fn Triangle.fermat_point(self) -> Point {
  @weighted(fermat_weight(@a, @b, @c), fermat_weight(@b, @c, @a), fermat_weight(@c, @a, @b))
}

fn fermat_weight(corner: Point, next: Point, previous: Point) -> F64 {
  next.distance(previous) / (corner.sweep(next, previous) + pi / 3.0).sin()
}

fn Triangle.weighted(self, for_a: F64, for_b: F64, for_c: F64) -> Point {
  (@a * for_a + @b * for_b + @c * for_c) / (for_a + for_b + for_c)
}
