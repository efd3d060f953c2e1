const right = Triangle { a: Point {}, b: Point { x: 400.0 }, c: Point { y: 300.0 } }

expect right.circumcenter() == Point { x: 200.0, y: 150.0 }
expect Triangle { ..right, c: Point { x: 100.0, y: 1.0 } }.circumcenter() is none
expect right.incenter() == Point { x: 100.0, y: 100.0 }

test "a triangle of 500 cm² has a circumcenter, whichever way round its corners go" {
  (a, b, c) =
    (Point { x: 700.0, y: 600.0 }, Point { x: 750.0, y: 600.0 }, Point { x: 700.0, y: 620.0 })
  expect Triangle { a, b, c }.circumcenter() == Point { x: 725.0, y: 610.0 }
  expect Triangle { a, b: c, c: b }.circumcenter() == Point { x: 725.0, y: 610.0 }
  expect Triangle { a, b, c: Point { ..c, y: 619.9 } }.circumcenter() is none
}

test "the Fermat point of a tall triangle is 30° above the ends of its base" {
  tall = Triangle { a: Point { x: -90.0 }, b: Point { x: 90.0 }, c: Point { y: 500.0 } }
  expect tall.fermat_point().distance(Point { y: 90.0 / 3.0.sqrt() }) < 1e-9
}
