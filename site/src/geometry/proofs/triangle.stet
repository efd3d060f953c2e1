// The circumcenter is worked out from the first corner, and in squares. These lemmas carry what's
// known of that offset over to real distances in the room.
part of triangle

proof fn moved_back_is_fair(three: Triangle, offset: Point) {
  require is_in_range(three.a), is_in_range(three.b), is_in_range(three.c), is_within(offset, 3e6)
  require is_equally_far(offset, three.b - three.a, three.c - three.a, 0.001)

  claim is_fair(three.a + offset, three, 0.1)

  no_excess_is_fair(three.a, three.b, offset)
  no_excess_is_fair(three.a, three.c, offset)
}

proof fn moved_back_has_no_rival(three: Triangle, offset: Point) {
  require is_in_range(three.a), is_in_range(three.b), is_in_range(three.c), is_within(offset, 3e6)
  require is_only_offset(offset, three.b - three.a, three.c - three.a)

  claim has_no_rival(three.a + offset, three)

  prove every other: Point {
    if is_in_range(other) and is_fair(other, three, 1e-6) {
      is_within(other - (three.a + offset), 0.1)
    }
  } by {
    fair_has_no_excess(three.a, three.b, other)
    fair_has_no_excess(three.a, three.c, other)
    moving_keeps_neighbors(three.a, offset, other)
  }
}

proof fn moving_keeps_neighbors(origin: Point, offset: Point, other: Point) {
  require is_in_range(origin), is_in_range(other), is_within(offset, 3e6)

  claim is_within(other - origin, 1000.0)
  claim if is_within(other - origin - offset, 0.05) { is_within(other - (origin + offset), 0.1) }
}

spec fn squared(a: Point, b: Point) -> F64 { (b.x - a.x) * (b.x - a.x) + (b.y - a.y) * (b.y - a.y) }

proof fn no_excess_is_fair(origin: Point, corner: Point, offset: Point) {
  require is_in_range(origin), is_in_range(corner), offset.x.abs() <= 3e6, offset.y.abs() <= 3e6
  require excess(offset, corner - origin).abs() <= 0.001

  claim is_fair_to(origin + offset, origin, corner, 0.04)

  spec one = squared(origin, origin + offset)
  spec other = squared(corner, origin + offset)
  prove 0.0 <= one <= 2e13 and 0.0 <= other <= 2e13
  prove (one - other).abs() <= 0.1
  prove if one <= 100.0 { offset.x.abs() <= 11.0 and offset.y.abs() <= 11.0 }
  prove if one <= 100.0 { (one - other).abs() <= 0.0011 }
  close_squares_have_close_roots(one, other)
}

proof fn close_squares_have_close_roots(one: F64, other: F64) {
  require 0.0 <= one <= 2e13, 0.0 <= other <= 2e13
  require (one - other).abs() <= 0.1, if one <= 100.0 { (one - other).abs() <= 0.0011 }

  claim (one.sqrt() - other.sqrt()).abs() <= 0.04
}

proof fn fair_has_no_excess(origin: Point, corner: Point, point: Point) {
  require is_in_range(origin), is_in_range(corner), is_in_range(point)
  require is_fair_to(point, origin, corner, 1e-6)

  claim excess(point - origin, corner - origin).abs() <= 0.01

  spec one = squared(origin, point)
  spec other = squared(corner, point)
  close_roots_have_close_squares(one, other)
}

proof fn close_roots_have_close_squares(one: F64, other: F64) {
  require 0.0 <= one <= 3e6, 0.0 <= other <= 3e6, (one.sqrt() - other.sqrt()).abs() <= 1e-6

  claim (one - other).abs() <= 0.005
}
