const right = Triangle { a: Point {}, b: Point { x: 400.0 }, c: Point { y: 300.0 } }

expect right.circumcenter() == Point { x: 200.0, y: 150.0 }
expect Triangle { ..right, c: Point { x: 100.0, y: 1.0 } }.circumcenter() is none
