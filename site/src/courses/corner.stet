// A ribbon runs from a corner to the far edge, and has to halve the corner.
import random { Rng }
import ../geometry/segment { Segment }
import ../geometry/triangle { Triangle }
import ../rules/drafting { Construction, Stage, angle_bisector }
import ../rules/figure { Figure }
import ../rules/layout { Layout, Seat, seat_on }
import ../rules/room { odd_table }

pub fn propose(edit rng: Rng, aisle: Int) -> Layout {
  table = odd_table(edit rng, 3, aisle)
  (tip, first, second) = (table.corner(0), table.corner(1), table.corner(2))
  seats: List<Seat> = [
    seat_on(table.edge(0), 0.5, :wedge(tip, first)),
    seat_on(table.edge(2), 0.5, :wedge(tip, second)),
  ]

  // An angle's bisector divides the far edge in the ratio of the two edges beside it.
  track = table.edge(1)
  answer = track.at(tip.distance(first) / (tip.distance(first) + tip.distance(second)))
  figure = Figure.corner(Triangle { a: tip, b: first, c: second })
  Layout { table, figure, seats, track, answer, middle: track.midpoint() }
}

pub fn construct(top: Triangle) -> Construction {
  bisector = angle_bisector(top.a, top.b, top.c)
  spot = bisector.meets(Segment { from: top.b, to: top.c })
  stages: List<Stage> = [
    Stage(
      "Mark equal lengths on both edges, and swing equal arcs from the marks.",
      bisector.guides,
    ),
    Stage("The line through their crossing halves the corner.", [bisector.ruled_to(spot)]),
  ]
  Construction { stages, spot }
}
