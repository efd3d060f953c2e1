test "two circles cross where both radii reach" {
  left = Circle { center: Point {}, radius: 15.0 }
  chord = left.common_chord(Circle { center: Point { x: 14.0 }, radius: 13.0 })
  expect chord.from.distance(Point { x: 9.0, y: -12.0 }) < 1e-9
  expect chord.to.distance(Point { x: 9.0, y: 12.0 }) < 1e-9
}
