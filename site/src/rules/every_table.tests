// There are only 9999 banquets, so what isn't proved of a table is tried on each one that's dealt.
// It's tried on the first 200 rehearsals of each task too.
import math { tau }
import ../geometry/point { Point, heading }
import ./banquet { Banquet }
import ./complaint { grains_per_mark }
import ./drill
import ./figure { Kind }
import ./gauge { Gauge }
import ./puzzle { Puzzle }
import ./room
import ./verdict { judge }

// Names the first course that breaks the rule.
fn exception_to(rule: fn(Puzzle) -> Bool) -> Text? {
  for number in 1..=banquet.last_number {
    for course in Banquet(number).courses {
      if not rule(course) { return "the {course.kind.name} of banquet {number}" }
    }
  }

  for kind in Kind.all {
    for i, table in drill.series(kind, drill.many) {
      if not rule(table.puzzle) { return "table {i} of the {kind.name}'s rehearsals" }
    }
  }

  none
}

// These directions fall between the ones that `Layout.is_sound` tries.
fn ring(center: Point, radius: F64, count: Size) -> List<Point> {
  List.filled_by(count, i => center + heading(0.13 + tau * F64(i) / F64(count)) * radius)
}

// Readings that are level to a few grains could still be rounded to different figures.
test "every answer earns full marks, and nobody objects to it" {
  set_time_limit(5m)
  broken = exception_to(course => {
    judged = judge(course, course.layout.answer)
    judged.miss == 0 and judged.points == 100 and judged.complaint is none
  })

  expect broken is none
}

test "every track favors one guest all the way to the answer, and the other all the way after" {
  set_time_limit(5m)
  broken = exception_to(course => {
    layout = course.layout
    track = layout.track else return true
    stops = List.filled_by(41, i => track.trimmed(14.0).at(F64(i) / 40.0))
    leads = stops.filter(stop => stop.distance(layout.answer) >= 10.0).map(stop => {
      readings = layout.readings(stop)
      is_before = track.fraction_at(stop) < track.fraction_at(layout.answer)
      if is_before { readings[0] - readings[1] } else { readings[1] - readings[0] }
    })

    leads.all(lead => lead >= 3 * grains_per_mark)
      or leads.all(lead => -lead >= 3 * grains_per_mark)
  })

  expect broken is none
}

test "rings round every free piece's answer find no second one" {
  set_time_limit(5m)
  broken = exception_to(course => {
    layout = course.layout
    if layout.track is not none { return true }
    inside = layout.table.inset(14.0)
    places = [10.0, 40.0, 100.0, 200.0, 400.0].flat_map(radius => ring(layout.answer, radius, 24))
    places.all(place => puzzle.unfairness(layout, inside.nearest(place)) >= 3 * grains_per_mark)
  })

  expect broken is none
}

// The ledger can only hold a place that's in the room.
test "a piece that's pushed to any limit stays on the table, and the worst off objects" {
  set_time_limit(5m)
  broken = exception_to(course => ring(room.center, 900.0, 6).all(place => {
    judged = judge(course, place)
    (layout, piece) = (course.layout, judged.piece)
    objection = judged.complaint else return judged.miss <= 4
    fortunes = layout.seats.map(seat => verdict.fortune(layout, seat, piece))
    fortunes.all(other => fortunes[objection.slighted] <= other + 1e-5)
      and layout.table.clearance(piece) > -1e-9
      and 0.0 <= piece.x <= room.width
      and 0.0 <= piece.y <= room.height
  }))

  expect broken is none
}

fn ends_of(gauge: Gauge) -> List<Point> {
  match gauge {
    :length(from, to) => [from, to]
    :angle(vertex, from, to) => [vertex, from, to]
    :area(region) => region.corners
  }
}

// The pieces go all round the rim, since that's where a measurement would first leave the table.
test "all that's measured for a guest is on the table" {
  set_time_limit(5m)
  broken = exception_to(course => {
    table = course.layout.table
    places = table.edges().flat_map(edge => List.filled_by(4, i => edge.at(F64(i) / 4.0)))
    ends = places.flat_map(place => judge(course, place).gauges).flat_map(ends_of)
    ends.all(end => table.clearance(end) > -1e-6)
  })

  expect broken is none
}

// The last column of README.md's table of courses, worked out from the table and its chairs.
fn simple_middle(course: Puzzle) -> Point {
  corners = course.layout.table.corners
  chairs = course.layout.seats.map(seat => seat.place)
  match course.layout.figure {
    :teapot(_) => (chairs[0] + chairs[1] + chairs[2]) / 3.0
    :sugar(_, _, rail) => rail.foot((chairs[0] + chairs[1]) / 2.0)
    :cloth(_) => (corners[0] + corners[1] + corners[2]) / 3.0
    :cake(flags) => (flags.a + flags.b + flags.c) / 3.0
    :candle(_, edge) => (edge.from + edge.to) / 2.0
    :corner(_) | :runner(_, _, _) | :border(_) => (corners[1] + corners[2]) / 2.0
  }
}

test "every simple middle is the one that the player is told of" {
  set_time_limit(5m)
  expect exception_to(course => simple_middle(course).distance(course.layout.middle) < 1e-6) is none
}
