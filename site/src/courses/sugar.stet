// The sugar slides along a rail to where it's equally far from two chairs.
import random { Rng }
import ../geometry/point { Point }
import ../geometry/segment { Segment }
import ../rules/drafting { Construction, Stage, arc, perpendicular_bisector }
import ../rules/figure { Figure }
import ../rules/layout { Layout, Seat, seat_on }
import ../rules/room { between, odd_table }

pub fn propose(edit rng: Rng, aisle: Int) -> Layout? {
  table = odd_table(edit rng, 5, aisle)
  var seats = List<Seat>()
  for index in [0, 1 + rng.below(2)] {
    (edge, fraction) = (table.edge(index), between(edit rng, 0.3, 0.7))
    seats.push(seat_on(edge, fraction, :reach(edge.at(fraction))))
  }

  inner = table.inset(26.0)
  from = inner.edge(4).at(between(edit rng, 0.1, 0.9))
  rail = Segment { from, to: inner.edge(2).at(between(edit rng, 0.1, 0.9)) }
  if seats.any(seat => rail.depth(seat.place).abs() < 70.0) { return none }

  chairs = Segment { from: seats[0].place, to: seats[1].place }
  halfway = chairs.midpoint()
  answer = try rail.crossing(Segment { from: halfway, to: halfway + chairs.inward() })
  figure = Figure.sugar(chairs.from, chairs.to, rail)
  Layout { table, figure, seats, track: rail, answer, middle: rail.nearest(halfway) }
}

pub fn construct(first: Point, second: Point, rail: Segment) -> Construction {
  bisector = perpendicular_bisector(first, second)
  spot = bisector.meets(rail)
  stages: List<Stage> = [
    Stage(
      "Equal arcs from the chairs give the line that is fair to both.",
      bisector.drawn_to(spot),
    ),
    Stage("From where it meets the rail, one arc touches both chairs.", [arc(spot, first, second)]),
  ]
  Construction { stages, spot }
}
