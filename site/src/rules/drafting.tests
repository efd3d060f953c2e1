fn at(x: F64, y: F64) -> Point { Point { x, y } }

// Whether the pencil passes over a point, which takes more than being on the same circle or line.
pub fn passes(stroke: Stroke, point: Point) -> Bool {
  match stroke {
    :line(line) => line.nearest(point).distance(point) < 1e-6
    :arc(Arc { circle, start, sweep }) => {
      turn = (((point - circle.center).angle() - start) * sweep.sign()).floor_mod(tau)
      circle.center.distance(point).is_near(circle.radius, 1e-6) and turn <= sweep.abs()
    }
  }
}

test "an arc goes the short way round, in either direction" {
  (east, south) = (at(100.0, 0.0), at(0.0, 100.0))
  for stroke in [arc(Point {}, east, south), arc(Point {}, south, east)] {
    expect passes(stroke, east) and passes(stroke, at(60.0, 80.0)) and passes(stroke, south)
    expect not passes(stroke, at(-100.0, 0.0))
  }
}

test "a perpendicular bisector is ruled between two crossings that can be seen" {
  ruling = perpendicular_bisector(at(100.0, 50.0), at(300.0, 50.0))
  for end in [ruling.line.from, ruling.line.to] {
    expect end.x.is_near(200.0, 1e-9) and ruling.guides.count(stroke => passes(stroke, end)) == 2
  }
}

test "a line is carried on to a point beyond either end" {
  ruling = Ruling { line: Segment { from: at(0.0, 0.0), to: at(100.0, 0.0) } }
  for point in [at(-300.0, 0.0), at(400.0, 0.0)] {
    expect passes(ruling.drawn_to(point)[0], point) and passes(ruling.drawn_to(point)[0], Point {})
  }
}

test "a right angle is halved at 45°, through a crossing that can be seen" {
  ruling = angle_bisector(Point {}, at(200.0, 0.0), at(0.0, 500.0))
  expect ruling.line.from == Point {} and ruling.line.to.distance(at(90.0, 90.0)) < 1e-9
  expect ruling.guides.count(stroke => passes(stroke, ruling.line.to)) == 2
}

test "a perpendicular is ruled to a crossing on the far side of the edge" {
  ruling = perpendicular(at(70.0, 200.0), Segment { from: Point {}, to: at(500.0, 0.0) })
  expect ruling.line.to.x.is_near(70.0, 1e-9) and ruling.line.to.y < 0.0
  expect ruling.guides.count(stroke => passes(stroke, ruling.line.to)) == 2
}

test "an edge is carried on if the perpendicular's arc would miss its end" {
  edge = Segment { from: Point {}, to: at(500.0, 0.0) }
  expect perpendicular(at(70.0, 200.0), edge).guides[0] is :line(_)
  expect perpendicular(at(250.0, 200.0), edge).guides[0] is :arc(_)
}

test "a parallel is found on either side of its base" {
  y = each(80.0, -80.0)
  ruling = parallel(at(60.0, y), Segment { from: Point {}, to: at(500.0, 0.0) })
  expect ruling.line.to.distance(at(160.0, y)) < 1e-9
  expect ruling.guides.count(stroke => passes(stroke, ruling.line.to)) == 2
}
