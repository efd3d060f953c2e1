import random

type Sides = Int where 3 <= it <= 6
type Aisle = Int where banquet_aisle <= it <= 100

test "a table is convex, goes clockwise and leaves room for chairs" (
  seed: u32,
  sides: Sides,
  aisle: Aisle,
) {
  var rng = random.new(seed)
  table = odd_table(edit rng, sides, aisle)
  expect table.corners.size == sides and table.area() > 0.0
  expect table.angles().all(angle => angle < 180.0)
  floor = F64(aisle)
  for corner in table.corners {
    expect floor <= corner.x <= width - floor and floor <= corner.y <= height - floor
  }

  expect aisle_round(table) == floor
}
