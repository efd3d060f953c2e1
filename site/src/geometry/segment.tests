const slope = Segment { from: Point {}, to: Point { x: 40.0, y: 30.0 } }

fn is_at(point: Point, x: F64, y: F64) -> Bool { point.distance(Point { x, y }) < 1e-9 }

test "a point's foot may be past the end, but its nearest point isn't" {
  beyond = Point { x: 50.0, y: 100.0 }
  expect is_at(slope.foot(beyond), 80.0, 60.0)
  expect is_at(slope.nearest(beyond), 40.0, 30.0)
}

test "depth is positive on the right and negative on the left" {
  expect slope.depth(Point { x: 0.0, y: 50.0 }).is_near(40.0, 1e-9)
  expect slope.depth(Point { x: 50.0, y: 0.0 }).is_near(-30.0, 1e-9)
}

test "lines cross beyond their ends, unless they're parallel" {
  upright = Segment { from: Point { x: 80.0, y: 0.0 }, to: Point { x: 80.0, y: 1.0 } }
  expect slope.crossing(upright) is some(point) and is_at(point, 80.0, 60.0)
  expect slope.crossing(slope.moved(Point { x: 5.0 })) is none
}

test "trimming takes the same off both ends" {
  shorter = slope.trimmed(5.0)
  expect is_at(shorter.from, 4.0, 3.0) and is_at(shorter.to, 36.0, 27.0)
}
