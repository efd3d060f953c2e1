import math { pi }
import ./point { Point }

pub data Triangle { a: Point, b: Point, c: Point }

pub fn Triangle.corners(self) -> List<Point> { [@a, @b, @c] }
pub fn Triangle.centroid(self) -> Point { (@a + @b + @c) / 3.0 }

// The point that's equally far from all three corners, or none if they're nearly in a line.
pub fn Triangle.circumcenter(self) -> Point? {
  offset = try center_from_origin(@b - @a, @c - @a)
  @a + offset
}

// How much further a point is from `corner` than from the origin, in squared centimeters.
spec fn excess(point: Point, corner: Point) -> F64 {
  corner.x * corner.x + corner.y * corner.y - 2.0 * (point.x * corner.x + point.y * corner.y)
}

spec fn is_equally_far(point: Point, u: Point, v: Point) -> Bool {
  excess(point, u).abs() <= 0.01 and excess(point, v).abs() <= 0.01
}

// The circumcenter of the origin, `u` and `v`. It's written out so that the prover can follow it.
fn center_from_origin(u: Point, v: Point) -> Point? {
  require u.x.abs() <= 1000.0, u.y.abs() <= 1000.0, v.x.abs() <= 1000.0, v.y.abs() <= 1000.0

  claim if result is some(center) { is_equally_far(center, u, v) }

  // There is no second answer: any other point that is as fair is within a millimeter each way.
  claim if result is some(center) {
    every other: Point {
      if other.x.abs() <= 1000.0 and other.y.abs() <= 1000.0 and is_equally_far(other, u, v) {
        (other.x - center.x).abs() <= 0.1 and (other.y - center.y).abs() <= 0.1
      }
    }
  }

  twice_area = u.x * v.y - u.y * v.x
  if twice_area.abs() < 1000.0 { return none }
  (uu, vv) = (u.x * u.x + u.y * u.y, v.x * v.x + v.y * v.y)
  Point {
    x: (v.y * uu - u.y * vv) / (2.0 * twice_area),
    y: (u.x * vv - v.x * uu) / (2.0 * twice_area),
  }
}

// The center of the largest circle that fits inside.
pub fn Triangle.incenter(self) -> Point {
  @weighted(@b.distance(@c), @c.distance(@a), @a.distance(@b))
}

// The point from which every side spans 120°. That takes corners that go clockwise, and are each
// under 120°.
pub fn Triangle.fermat_point(self) -> Point {
  @weighted(fermat_weight(@a, @b, @c), fermat_weight(@b, @c, @a), fermat_weight(@c, @a, @b))
}

fn fermat_weight(corner: Point, next: Point, previous: Point) -> F64 {
  next.distance(previous) / (corner.sweep(next, previous) + pi / 3.0).sin()
}

fn Triangle.weighted(self, for_a: F64, for_b: F64, for_c: F64) -> Point {
  (@a * for_a + @b * for_b + @c * for_c) / (for_a + for_b + for_c)
}
