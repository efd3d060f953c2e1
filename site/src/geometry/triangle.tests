const right = Triangle { a: Point {}, b: Point { x: 400.0 }, c: Point { y: 300.0 } }

expect right.circumcenter() == Point { x: 200.0, y: 150.0 }
expect Triangle { ..right, c: Point { x: 100.0, y: 1.0 } }.circumcenter() is none
expect right.incenter() == Point { x: 100.0, y: 100.0 }

test "the Fermat point of a tall triangle is 30° above the ends of its base" {
  tall = Triangle { a: Point { x: -90.0 }, b: Point { x: 90.0 }, c: Point { y: 500.0 } }
  expect tall.fermat_point().distance(Point { y: 90.0 / 3.0.sqrt() }) < 1e-9
}
