import random
import ../geometry/point { Point }
import ./complaint { grains_per_mark }
import ./drafting
import ./room

pub fn dealt(kind: Kind, seed: Int) -> Puzzle {
  var rng = random.new(seed)
  deal(kind, edit rng)
}

pub fn unfairness(layout: Layout, piece: Point) -> Int {
  readings = layout.readings(piece).sorted()
  readings[readings.size - 1] - readings[0]
}

test "the answer is a place where the piece may go, and every guest is level there" (seed: u32) {
  for kind in Kind.all {
    layout = dealt(kind, seed).layout
    expect layout.table.clearance(layout.answer) > -1e-9
    expect layout.allowed(layout.answer).distance(layout.answer) < 1e-9
    expect unfairness(layout, layout.answer) < grains_per_mark / 1000
  }
}

test "a search of the whole table finds no second answer" {
  (kind, seed) = (Kind.all[each(0..Kind.all.size)], each(0..12))
  layout = dealt(kind, seed).layout
  for x in 0..100 {
    for y in 0..90 {
      piece =
        layout.allowed(Point { x: F64(x) / 100.0 * room.width, y: F64(y) / 90.0 * room.height })
      if piece.distance(layout.answer) > 10.0 {
        expect unfairness(layout, piece) > 2 * grains_per_mark
      }
    }
  }
}

test "compass and straightedge arrive at the answer, and the pencil passes over it" (seed: u32) {
  for kind in Kind.all {
    puzzle = dealt(kind, seed)
    construction = puzzle.construction()
    expect construction.spot.distance(puzzle.layout.answer) < 1e-6
    expect construction.strokes().any(stroke => drafting.passes(stroke, puzzle.layout.answer))
  }
}

test "no cloth is larger than the one at the answer" (seed: u32, x: u8, y: u8) {
  layout = dealt(:cloth, seed).layout
  elsewhere = layout.answer + Point { x: F64(x) - 128.0, y: F64(y) - 128.0 }
  expect layout.table.clearance(elsewhere) <= layout.table.clearance(layout.answer)
}
