import ../geometry/triangle { Triangle }

fn at(x: F64, y: F64) -> Point { Point { x, y } }

fn oblong(width: F64, height: F64) -> Polygon {
  Polygon { corners: [at(0.0, 0.0), at(width, 0.0), at(width, height), at(0.0, height)] }
}

fn tea_for(a: Point, b: Point, c: Point) -> Layout {
  chairs = Triangle { a, b, c }
  Layout {
    table: oblong(600.0, 500.0),
    figure: :teapot(chairs),
    seats: chairs.corners().map(place => Seat { place, facing: Point {}, stake: :reach(place) }),
    answer: chairs.circumcenter() else panic("the chairs are in a line"),
    middle: chairs.centroid(),
  }
}

// The answer is at (300, 250), and the middle is at (233, 167).
const fair = tea_for(at(100.0, 0.0), at(500.0, 0.0), at(100.0, 500.0))

expect fair.is_sound()

test "an answer that's off the table is rejected" {
  layout = tea_for(at(0.0, 30.0), at(300.0, 0.0), at(600.0, 30.0))
  expect layout.answer.y > 500.0 and not layout.is_sound()
}

test "an answer that isn't fair is rejected" {
  expect not Layout { ..fair, answer: at(301.0, 250.0) }.is_sound()
}

test "an answer that can't be told from the simple middle is rejected" {
  expect not Layout { ..fair, middle: at(270.0, 250.0) }.is_sound()
}

test "a sliver of a corner, a nearly flat corner and a stub of an edge are all rejected" {
  shapes: List<List<Point>> = [
    [at(0.0, 0.0), at(1200.0, 0.0), at(0.0, 500.0)],
    [at(0.0, 0.0), at(300.0, -20.0), at(600.0, 0.0), at(600.0, 500.0), at(0.0, 500.0)],
    [at(0.0, 0.0), at(600.0, 0.0), at(600.0, 470.0), at(570.0, 500.0), at(0.0, 500.0)],
  ]
  for corners in shapes {
    expect not Layout { ..fair, table: Polygon { corners } }.is_sound()
  }
}

test "guests who sit in each other's laps are rejected" {
  expect not tea_for(at(250.0, 0.0), at(350.0, 0.0), at(250.0, 500.0)).is_sound()
}

// Two of the guests, with a piece that slides. The answer is still at (300, 250).
fn on_track(from: Point, to: Point, middle_at: F64 = 0.8) -> Layout {
  track = Segment { from, to }
  Layout { ..fair, seats: fair.seats[..2], track, middle: track.at(middle_at) }
}

expect on_track(at(50.0, 250.0), at(550.0, 250.0)).is_sound()

test "a track is rejected if it runs so that all of it is nearly fair" {
  expect not on_track(at(290.0, 50.0), at(310.0, 450.0)).is_sound()
}

test "an answer at the very end of its track is rejected, and so is a middle" {
  expect not on_track(at(280.0, 250.0), at(590.0, 250.0)).is_sound()
  expect not on_track(at(50.0, 250.0), at(550.0, 250.0), middle_at: 1.0).is_sound()
}

fn is_decent(corners: [Point]) -> Bool {
  Layout { ..fair, table: Polygon { corners } }.has_a_decent_table()
}

fn arm(degrees: F64) -> Point { heading(degrees.to_radians()) * 700.0 }

test "a corner may be from 28° to 160°, and no more" {
  sharp = [27.9, 28.1].map(angle => is_decent([Point {}, arm(0.0), arm(angle)]))
  flat = [159.9, 160.1].map(angle => is_decent([Point {}, arm(0.0), arm(80.0), arm(angle)]))
  expect sharp == [false, true] and flat == [true, false]
}

test "a table needs 9 m², and edges of 110 cm" {
  expect is_decent(oblong(300.0, 300.0).corners) and not is_decent(oblong(300.0, 299.9).corners)
  expect is_decent(oblong(900.0, 110.0).corners) and not is_decent(oblong(900.0, 109.9).corners)
}

test "any two guests sit 150 cm apart, even if they aren't next in the list" {
  (first, second) = (at(100.0, 0.0), at(100.0, 500.0))
  expect tea_for(first, second, at(250.0, 0.0)).has_room_for_the_guests()
  expect not tea_for(first, second, at(249.9, 0.0)).has_room_for_the_guests()
}

test "a free piece's answer is 60 cm inside every edge" {
  edge = fair.table.edge(each(0..4))
  layouts =
    [59.9, 60.0].map(depth => Layout { ..fair, answer: edge.midpoint() + edge.inward() * depth })
  expect layouts.map(layout => layout.has_its_answer_on_the_table()) == [false, true]
}

test "a track is 260 cm long, and has its answer on it, 55 cm from either end" {
  (from, to, y, is_clear) = each(
    (245.0, 505.0, 250.0, true),
    (245.0, 504.9, 250.0, false),
    (245.1, 550.0, 250.0, false),
    (50.0, 355.0, 250.0, true),
    (50.0, 354.9, 250.0, false),
    (50.0, 550.0, 250.1, false),
  )
  expect on_track(at(from, y), at(to, y)).has_its_answer_on_the_table() == is_clear
}

test "the middle is 50 cm from the answer" {
  expect Layout { ..fair, middle: at(250.0, 250.0) }.is_sound()
  expect not Layout { ..fair, middle: at(250.1, 250.0) }.is_sound()
}

// From chairs that are bunched on one side, the reaches hardly differ as the teapot moves toward
// them or away. They do in every other direction, so each of those streaks has to be looked for.
test "a streak of nearly fair places is rejected, whichever way it runs" {
  bearing = 15.0 * F64(each(0..24))
  chairs = [-40.0, 0.0, 40.0].map(turn => at(400.0, 360.0) + arm(bearing + turn) / 2.0)
  layout = tea_for(chairs[0], chairs[1], chairs[2])
  expect layout.spread(layout.answer) <= 10 and not layout.has_one_sharp_answer()
  for turn in [-15.0, 15.0] {
    aside = heading((bearing + turn).to_radians()) * 10.0
    expect layout.spread(layout.answer + aside) >= 3 * grains_per_mark
  }
}

test "a piece is kept on the table, or on its track" {
  expect fair.allowed(at(-40.0, 200.0)).distance(at(14.0, 200.0)) < 1e-9
  track = Segment { from: at(50.0, 250.0), to: at(550.0, 250.0) }
  expect Layout { ..fair, track }.allowed(at(700.0, 90.0)).distance(at(536.0, 250.0)) < 1e-9
}
