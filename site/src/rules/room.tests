import random

type Sides = Int where 3 <= it <= 6

test "a table is convex, goes clockwise and leaves room for chairs" (seed: u32, sides: Sides) {
  var rng = random.new(seed)
  table = odd_table(edit rng, sides)
  expect table.corners.size == sides and table.area() > 0.0
  expect table.angles().all(angle => angle < 180.0)
  for corner in table.corners {
    expect aisle <= corner.x <= width - aisle and aisle <= corner.y <= height - aisle
  }
}
