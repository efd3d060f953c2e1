import math { pi }

test "an arc turns the way its sweep does" {
  ring = Circle { center: Point { x: 200.0, y: 200.0 }, radius: 100.0 }
  half = "A 100.00 100.00 0 0"
  expect arc(ring, 0.0, pi) == "M 300.00 200.00 {half} 1 200.00 300.00 {half} 1 100.00 200.00"
  expect arc(ring, 0.0, -pi) == "M 300.00 200.00 {half} 0 200.00 100.00 {half} 0 100.00 200.00"
}
