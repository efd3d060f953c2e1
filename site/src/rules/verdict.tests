import ../geometry/segment { Segment }
import ./layout { Layout, Seat }
import ./puzzle
import ./banquet

type Across = Int where -100 <= it <= 900

test "the answer earns full marks, and nobody objects" (seed: u32) {
  for kind in Kind.all {
    task = puzzle.dealt(kind, seed)
    verdict = judge(task, task.layout.answer)
    expect verdict.points == 100 and verdict.sight == :keen and verdict.complaint is none
    expect verdict.pull.abs() < 1e-9
  }
}

test "the simple middle is recognized, scores badly and gives offense" (seed: u32) {
  for kind in Kind.all {
    task = puzzle.dealt(kind, seed)
    verdict = judge(task, task.layout.middle)
    expect verdict.points <= 20 and verdict.sight == :middling and verdict.complaint is not none
    expect verdict.pull.is_near(1.0, 1e-9)
  }
}

test "the middle is within reach, even for a seed that once put it past the end of a track" {
  for kind in Kind.all {
    task = puzzle.dealt(kind, 210453129)
    expect judge(task, task.layout.middle).pull.is_near(1.0, 1e-9)
  }
}

test "a place that's off the table is judged as the piece that's brought onto it" {
  task = puzzle.dealt(Kind.all[each(0..Kind.all.size)], 1)
  outside = judge(task, Point {})
  inside = judge(task, outside.piece)
  expect outside.miss == inside.miss and outside.pull.is_near(inside.pull, 1e-9)
}

// The angle at `at`, by the law of cosines.
fn opening(at: Point, one: Point, other: Point) -> F64 {
  (a, b, c) = (at.distance(one), at.distance(other), one.distance(other))
  ((a * a + b * b - c * c) / (2.0 * a * b)).clamp(-1.0, 1.0).acos()
}

fn heron(a: Point, b: Point, c: Point) -> F64 {
  (x, y, z) = (a.distance(b), b.distance(c), c.distance(a))
  s = (x + y + z) / 2.0
  max(s * (s - x) * (s - y) * (s - z), 0.0).sqrt()
}

// The way to an edge is a triangle's height, unless that falls beyond one of the edge's ends.
fn way_to(edge: Segment, piece: Point) -> F64 {
  for (end, other) in [(edge.from, edge.to), (edge.to, edge.from)] {
    if opening(end, other, piece) > 90.0.to_radians() { return end.distance(piece) }
  }

  2.0 * heron(edge.from, edge.to, piece) / edge.length()
}

fn is_on(seat: Seat, edge: Segment) -> Bool { edge.nearest(seat.place).distance(seat.place) < 1e-6 }

// How well a guest has done, where more is better. This goes by where the guest sits, and uses
// schoolbook formulas in place of the stakes and gauges, so it also checks who was given which.
pub fn fortune(layout: Layout, seat: Seat, piece: Point) -> F64 {
  table = layout.table
  side = table.edges().find_where(edge => is_on(seat, edge)) else panic("the guest has no edge")
  edge = table.edge(side)
  match layout.figure {
    :teapot(_) | :sugar(_, _, _) => -seat.place.distance(piece)
    :cloth(_) => -way_to(edge, piece)
    :cake(flags) => {
      (from, to) = (flags.corners()[side / 2], flags.corners()[(side / 2 + 1) % 3])
      angle = opening(piece, from, to)
      if (to - from).cross(piece - from) > 0.0 { angle } else { 360.0.to_radians() - angle }
    }
    :corner(top) => opening(top.a, seat.place, piece)
    :candle(candle, track) => {
      if edge.from != track.to and edge.to != track.from {
        panic("the guest isn't beside the track")
      }

      opening(piece, candle, if edge.from == track.to { track.to } else { track.from })
    }
    :runner(pin, guests, _) => {
      (near, far) = (guests.fraction_at(pin), guests.fraction_at(piece))
      along = (guests.fraction_at(seat.place) - near) / (far - near)
      guests.depth(pin) + along * (guests.depth(piece) - guests.depth(pin))
    }
    :border(_) => {
      first = heron(table.corner(0), table.corner(1), piece)
      if side == 0 { first } else { table.area() - first }
    }
  }
}

test "wherever the piece is put, the guest who complains is the worst off" (
  seed: u32,
  x: Across,
  y: Across,
) {
  for kind in Kind.all {
    task = puzzle.dealt(kind, seed)
    for place in [
      Point { x: F64(x), y: F64(y) },
      task.layout.answer + Point { x: F64(x % 40), y: F64(y % 40) },
    ] {
      verdict = judge(task, place)
      objection = verdict.complaint else {
        expect verdict.miss <= 4
        continue
      }

      fortunes = task.layout.seats.map(seat => fortune(task.layout, seat, verdict.piece))
      expect fortunes.all(other => fortunes[objection.slighted] <= other + 1e-5)
      expect fortunes.all(other => fortunes[objection.favored] >= other - 1e-5)
    }
  }
}

// The cloth is past the end of the first guest's edge, so her corner is as near as it comes to her.
test "bare wood is measured to the edge itself, beside a blunt corner too" {
  cloth = banquet.Banquet(359).courses[0]
  verdict = judge(cloth, Point { x: 575.0, y: 272.0 })
  expect List.filled_by(3, seat => verdict.figure(seat)) == ["180 cm", "0 cm", "177 cm"]
  expect verdict.complaint?.slighted == 0
}
