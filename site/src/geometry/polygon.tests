// This is a 3-4-5 triangle, whose largest circle has its center at (100, 100).
const triangle = Polygon { corners: [Point {}, Point { x: 400.0 }, Point { y: 300.0 }] }

expect triangle.area() == 60_000.0
expect triangle.angles().map(angle => angle.to_fixed(1)) == ["90.0", "36.9", "53.1"]
expect triangle.clearance(Point { x: 100.0, y: 100.0 }).is_near(100.0, 1e-9)
expect triangle.clearance(Point { x: 100.0, y: -7.0 }).is_near(-7.0, 1e-9)

test "a point outside is brought to the outline, and one inside stays" {
  expect triangle.nearest(Point { x: 50.0, y: 60.0 }) == Point { x: 50.0, y: 60.0 }
  expect triangle.nearest(Point { x: 50.0, y: -60.0 }) == Point { x: 50.0 }
  expect triangle.nearest(Point { x: -9.0, y: -9.0 }) == Point {}
}

test "an inset keeps its margin from every edge" {
  expected = [Point { x: 50.0, y: 50.0 }, Point { x: 250.0, y: 50.0 }, Point { x: 50.0, y: 200.0 }]
  for i, corner in triangle.inset(50.0).corners { expect corner.distance(expected[i]) < 1e-9 }
}
