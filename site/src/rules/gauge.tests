import ./complaint { marks }

const corners: List<Point> = [at(0.0, 0.0), at(400.0, 0.0), at(400.0, 300.0), at(0.0, 300.0)]
const oblong = Polygon { corners }

fn at(x: F64, y: F64) -> Point { Point { x, y } }

fn measured(stake: Stake, piece: Point) -> Text {
  gauge = stake.gauge(oblong, piece)
  gauge.unit().show(marks(gauge.reading(oblong)))
}

expect measured(:reach(at(100.0, 0.0)), at(130.0, 40.0)) == "50 cm"

test "a cloth stops at the nearest edge, and leaves a gap at the others" {
  expect measured(:hem(oblong.edge(0)), at(130.0, 40.0)) == "0 cm"
  expect measured(:hem(oblong.edge(3)), at(130.0, 40.0)) == "90 cm"
}

test "a slice can be more than half of the cake" {
  expect measured(:slice(corners[0], corners[1]), at(200.0, 200.0)) == "90.0°"
  expect measured(:slice(corners[1], corners[0]), at(200.0, 200.0)) == "270.0°"
}

test "a wedge is measured on whichever side its edge is" {
  expect measured(:wedge(corners[0], corners[1]), corners[2]) == "36.9°"
  expect measured(:wedge(corners[0], corners[3]), corners[2]) == "53.1°"
}

test "elbow room is measured straight ahead, and not square to the runner" {
  stake = Stake.elbow_room(at(100.0, 0.0), at(0.0, 1.0), at(0.0, 100.0))
  expect measured(stake, at(400.0, 300.0)) == "150 cm"
}

expect measured(:territory([corners[0], corners[1]]), at(400.0, 150.0)) == "25.0%"
