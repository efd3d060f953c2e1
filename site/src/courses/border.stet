// A border runs from a corner to a far edge, and has to split the table into equal areas.
import random { Rng }
import ../geometry/polygon { Polygon }
import ../geometry/segment { Segment }
import ../rules/drafting { Construction, Stage, parallel, perpendicular_bisector, rule }
import ../rules/layout { Layout, Seat, seat_on }
import ../rules/room { odd_table }

pub fn propose(edit rng: Rng, aisle: Int) -> Layout {
  table = odd_table(edit rng, 4, aisle)
  (a, b, c, d) = (table.corner(0), table.corner(1), table.corner(2), table.corner(3))
  seats: List<Seat> = [
    seat_on(table.edge(0), 0.5, :territory([a, b])),
    seat_on(table.edge(3), 0.5, :territory([c, d, a])),
  ]

  // The first guest's triangle grows evenly as the border's end moves from b to c.
  track = table.edge(1)
  answer = track.at(table.area() / 2.0 / Polygon { corners: [a, b, c] }.area())
  Layout { table, figure: :border(table), seats, track, answer, middle: track.midpoint() }
}

pub fn construct(top: Polygon) -> Construction {
  (a, b, c, d) = (top.corner(0), top.corner(1), top.corner(2), top.corner(3))
  (across, along) = (Segment { from: b, to: d }, Segment { from: a, to: c })
  bisector = perpendicular_bisector(b, d)
  bend = bisector.meets(across)
  slide = parallel(bend, along)
  spot = slide.meets(top.edge(1))
  stages: List<Stage> = [
    Stage(
      "Halve one diagonal. A border that bent at its midpoint would be fair.",
      [rule(b, d)] + bisector.drawn_to(bend),
    ),
    Stage(
      "Sliding the bend parallel to the other diagonal changes neither share.",
      [rule(a, c)] + slide.drawn_to(spot),
    ),
    Stage("Where the bend reaches the edge, the border is straight.", [rule(a, spot)]),
  ]
  Construction { stages, spot }
}
