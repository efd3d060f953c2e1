import ./point { Point }

pub data Triangle { a: Point, b: Point, c: Point }

pub fn Triangle.corners(self) -> List<Point> { [@a, @b, @c] }
pub fn Triangle.centroid(self) -> Point { (@a + @b + @c) / 3.0 }

// The point that's equally far from all three corners, or none if they're nearly in a line.
pub fn Triangle.circumcenter(self) -> Point? {
  (u, v) = (@b - @a, @c - @a)
  twice_area = u.cross(v)
  if twice_area.abs() < 1000.0 { return none }
  @a + (u * v.dot(v) - v * u.dot(u)).quarter_turn() / (2.0 * twice_area)
}
