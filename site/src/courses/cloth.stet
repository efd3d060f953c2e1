// The largest round cloth touches all three edges, so its center is the table's incenter.
import random { Rng }
import ../geometry/segment { Segment }
import ../geometry/triangle { Triangle }
import ../rules/drafting { Construction, Stage, angle_bisector, perpendicular, whole_circle }
import ../rules/layout { Layout, seat_on }
import ../rules/room { odd_table }

pub fn propose(edit rng: Rng, aisle: Int) -> Layout {
  table = odd_table(edit rng, 3, aisle)
  top = Triangle { a: table.corner(0), b: table.corner(1), c: table.corner(2) }
  seats = table.edges().map(edge => seat_on(edge, 0.5, :hem(edge)))
  Layout { table, figure: :cloth(top), seats, answer: top.incenter(), middle: top.centroid() }
}

pub fn construct(top: Triangle) -> Construction {
  first = angle_bisector(top.a, top.b, top.c)
  second = angle_bisector(top.b, top.c, top.a)
  spot = first.meets(second.line)
  edge = Segment { from: top.a, to: top.b }
  radius = perpendicular(spot, edge)
  touch = radius.meets(edge)
  stages: List<Stage> = [
    Stage("Halve one corner. That line is equally far from two edges.", first.drawn_to(spot)),
    Stage("Halve another. The lines cross at the cloth's center.", second.drawn_to(spot)),
    Stage(
      "A perpendicular gives the radius, and the circle touches all three.",
      radius.drawn_to(touch) + [whole_circle(spot, touch)],
    ),
  ]
  Construction { stages, spot }
}
