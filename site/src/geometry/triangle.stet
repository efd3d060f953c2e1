import math { pi }
import ./point { Point, apart }

part proofs/triangle

pub data Triangle { a: Point, b: Point, c: Point }

pub fn Triangle.corners(self) -> List<Point> { [@a, @b, @c] }
pub fn Triangle.centroid(self) -> Point { (@a + @b + @c) / 3.0 }

// The proofs about rounding cover a square of 10 m, which has the whole room in it.
pub fn is_in_range(point: Point) -> Bool { 0.0 <= point.x <= 1000.0 and 0.0 <= point.y <= 1000.0 }

// A point's distances from two corners differ by no more than `slack`.
pub spec fn is_fair_to(point: Point, one: Point, other: Point, slack: F64) -> Bool {
  (apart(one, point) - apart(other, point)).abs() <= slack
}

pub spec fn is_fair(point: Point, three: Triangle, slack: F64) -> Bool {
  is_fair_to(point, three.a, three.b, slack)
    and is_fair_to(point, three.a, three.c, slack)
    and is_fair_to(point, three.b, three.c, slack)
}

pub spec fn is_within(step: Point, limit: F64) -> Bool {
  step.x.abs() <= limit and step.y.abs() <= limit
}

// Any point in the room that's fair to all three corners is within a millimeter of this each way.
pub spec fn has_no_rival(center: Point, three: Triangle) -> Bool {
  every other: Point {
    if is_in_range(other) and is_fair(other, three, 1e-6) { is_within(other - center, 0.1) }
  }
}

// The point that's equally far from all three corners, or none if they're nearly in a line.
pub fn Triangle.circumcenter(self) -> Point? {
  require is_in_range(@a), is_in_range(@b), is_in_range(@c)

  // It only gives up on a triangle of under 500 cm².
  claim (result is none) == ((@b - @a).cross(@c - @a).abs() < 2.0 * 500.0)
  claim if result is some(center) { is_fair(center, self, 0.1) }
  claim if result is some(center) { has_no_rival(center, self) }

  offset = try center_from_origin(@b - @a, @c - @a)
  proof moved_back_is_fair(self, offset)
  proof moved_back_has_no_rival(self, offset)
  @a + offset
}

// How much further a point is from `corner` than from the origin, in squared centimeters.
spec fn excess(point: Point, corner: Point) -> F64 {
  corner.x * corner.x + corner.y * corner.y - 2.0 * (point.x * corner.x + point.y * corner.y)
}

spec fn is_equally_far(point: Point, u: Point, v: Point, slack: F64) -> Bool {
  excess(point, u).abs() <= slack and excess(point, v).abs() <= slack
}

// There is no second answer: any other point that is as fair is within 0.5 mm each way.
spec fn is_only_offset(center: Point, u: Point, v: Point) -> Bool {
  every other: Point {
    if is_within(other, 1000.0) and is_equally_far(other, u, v, 0.01) {
      is_within(other - center, 0.05)
    }
  }
}

// The circumcenter of the origin, `u` and `v`. It's written out so that the prover can follow it.
fn center_from_origin(u: Point, v: Point) -> Point? {
  require u.x.abs() <= 1000.0, u.y.abs() <= 1000.0, v.x.abs() <= 1000.0, v.y.abs() <= 1000.0

  claim (result is none) == (u.cross(v).abs() < 1000.0)
  claim if result is some(center) { is_within(center, 3e6) }
  claim if result is some(center) { is_equally_far(center, u, v, 0.001) }
  claim if result is some(center) { is_only_offset(center, u, v) }

  twice_area = u.x * v.y - u.y * v.x
  if twice_area.abs() < 1000.0 { return none }
  (uu, vv) = (u.x * u.x + u.y * u.y, v.x * v.x + v.y * v.y)
  Point {
    x: (v.y * uu - u.y * vv) / (2.0 * twice_area),
    y: (u.x * vv - v.x * uu) / (2.0 * twice_area),
  }
}

// The center of the largest circle that fits inside.
pub fn Triangle.incenter(self) -> Point {
  @weighted(@b.distance(@c), @c.distance(@a), @a.distance(@b))
}

// The point from which every side spans 120°. That takes corners that go clockwise, and are each
// under 120°.
pub fn Triangle.fermat_point(self) -> Point {
  @weighted(fermat_weight(@a, @b, @c), fermat_weight(@b, @c, @a), fermat_weight(@c, @a, @b))
}

fn fermat_weight(corner: Point, next: Point, previous: Point) -> F64 {
  next.distance(previous) / (corner.sweep(next, previous) + pi / 3.0).sin()
}

fn Triangle.weighted(self, for_a: F64, for_b: F64, for_c: F64) -> Point {
  (@a * for_a + @b * for_b + @c * for_c) / (for_a + for_b + for_c)
}
