// The teapot goes equally far from three chairs, which is at their circumcenter.
import random { Rng }
import ../geometry/point { Point }
import ../geometry/triangle { Triangle }
import ../rules/drafting { Construction, Stage, perpendicular_bisector, whole_circle }
import ../rules/layout { Layout, Seat, seat_on }
import ../rules/room { between, odd_table }

// The figure's three chairs are where the guests sit and reach from. The answer is equally far from
// them, to a millimeter, and nowhere else in the room is.
pub spec fn has_the_one_fair_answer(layout: Layout) -> Bool {
  layout.figure is :teapot(chairs)
    and layout.seats is [a, b, c]
    and reaches_from(a, chairs.a)
    and reaches_from(b, chairs.b)
    and reaches_from(c, chairs.c)
    and triangle.is_fair(layout.answer, chairs, 0.1)
    and triangle.has_no_rival(layout.answer, chairs)
}

pub spec fn reaches_from(seat: Seat, chair: Point) -> Bool {
  identical(seat.place, chair) and seat.stake is :reach(from) and identical(from, chair)
}

pub fn propose(edit rng: Rng, aisle: Int) -> Layout? {
  claim if result is some(layout) { has_the_one_fair_answer(layout) }

  table = odd_table(edit rng, 6, aisle)
  var seats = List<Seat>()
  for index in [0, 1 + rng.below(2), 3 + rng.below(2)] {
    (edge, fraction) = (table.edge(index), between(edit rng, 0.35, 0.65))
    seats.push(seat_on(edge, fraction, :reach(edge.at(fraction))))
  }

  chairs = Triangle { a: seats[0].place, b: seats[1].place, c: seats[2].place }
  answer = try chairs.circumcenter()
  Layout { table, figure: :teapot(chairs), seats, answer, middle: chairs.centroid() }
}

pub fn construct(chairs: Triangle) -> Construction {
  first = perpendicular_bisector(chairs.a, chairs.b)
  second = perpendicular_bisector(chairs.b, chairs.c)
  spot = first.meets(second.line)
  stages: List<Stage> = [
    Stage("Equal arcs from two chairs give the line that is fair to both.", first.drawn_to(spot)),
    Stage("Another pair of chairs gives a second line.", second.drawn_to(spot)),
    Stage("From their crossing, one circle touches all three.", [whole_circle(spot, chairs.a)]),
  ]
  Construction { stages, spot }
}
