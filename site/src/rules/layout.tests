import ../geometry/triangle { Triangle }

fn at(x: F64, y: F64) -> Point { Point { x, y } }

fn oblong(width: F64, height: F64) -> Polygon {
  Polygon { corners: [at(0.0, 0.0), at(width, 0.0), at(width, height), at(0.0, height)] }
}

fn tea_for(a: Point, b: Point, c: Point) -> Layout {
  chairs = Triangle { a, b, c }
  Layout {
    table: oblong(600.0, 500.0),
    figure: :teapot(chairs),
    seats: chairs.corners().map(place => Seat { place, facing: Point {}, stake: :reach(place) }),
    answer: chairs.circumcenter() else panic("the chairs are in a line"),
    middle: chairs.centroid(),
  }
}

// The answer is at (300, 250), and the middle is at (233, 167).
const fair = tea_for(at(100.0, 0.0), at(500.0, 0.0), at(100.0, 500.0))

expect fair.is_sound()

test "an answer that's off the table is rejected" {
  layout = tea_for(at(0.0, 30.0), at(300.0, 0.0), at(600.0, 30.0))
  expect layout.answer.y > 500.0 and not layout.is_sound()
}

test "an answer that isn't fair is rejected" {
  expect not Layout { ..fair, answer: at(301.0, 250.0) }.is_sound()
}

test "an answer that can't be told from the simple middle is rejected" {
  expect not Layout { ..fair, middle: at(270.0, 250.0) }.is_sound()
}

test "a sliver of a corner, a nearly flat corner and a stub of an edge are all rejected" {
  shapes: List<List<Point>> = [
    [at(0.0, 0.0), at(1200.0, 0.0), at(0.0, 500.0)],
    [at(0.0, 0.0), at(300.0, -20.0), at(600.0, 0.0), at(600.0, 500.0), at(0.0, 500.0)],
    [at(0.0, 0.0), at(600.0, 0.0), at(600.0, 470.0), at(570.0, 500.0), at(0.0, 500.0)],
  ]
  for corners in shapes {
    expect not Layout { ..fair, table: Polygon { corners } }.is_sound()
  }
}

test "guests who sit in each other's laps are rejected" {
  expect not tea_for(at(250.0, 0.0), at(350.0, 0.0), at(250.0, 500.0)).is_sound()
}

// Two of the guests, with a piece that slides. The answer is still at (300, 250).
fn on_track(from: Point, to: Point, middle_at: F64 = 0.8) -> Layout {
  track = Segment { from, to }
  Layout { ..fair, seats: fair.seats[..2], track, middle: track.at(middle_at) }
}

expect on_track(at(50.0, 250.0), at(550.0, 250.0)).is_sound()

test "a track is rejected if it runs so that all of it is nearly fair" {
  expect not on_track(at(290.0, 50.0), at(310.0, 450.0)).is_sound()
}

test "an answer at the very end of its track is rejected, and so is a middle" {
  expect not on_track(at(280.0, 250.0), at(590.0, 250.0)).is_sound()
  expect not on_track(at(50.0, 250.0), at(550.0, 250.0), middle_at: 1.0).is_sound()
}

test "a piece is kept on the table, or on its track" {
  expect fair.allowed(at(-40.0, 200.0)).distance(at(14.0, 200.0)) < 1e-9
  track = Segment { from: at(50.0, 250.0), to: at(550.0, 250.0) }
  expect Layout { ..fair, track }.allowed(at(700.0, 90.0)).distance(at(536.0, 250.0)) < 1e-9
}
