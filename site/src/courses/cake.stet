// The cake is cut toward three flags. Its slices are equal at their Fermat point.
import random { Rng }
import ../geometry/circle
import ../geometry/point { Point }
import ../geometry/segment { Segment }
import ../geometry/triangle { Triangle }
import ../rules/drafting { Construction, Ruling, Stage, arc }
import ../rules/layout { Layout, seat_on }
import ../rules/room { odd_table }

pub fn propose(edit rng: Rng, aisle: Int) -> Layout {
  table = odd_table(edit rng, 6, aisle)
  flags = Triangle { a: table.corner(0), b: table.corner(2), c: table.corner(4) }
  seats = List.filled_by(3, guest => {
    (first, second) = (table.edge(2 * guest), table.edge(2 * guest + 1))
    longer = if first.length() > second.length() { first } else { second }
    seat_on(longer, 0.5, :slice(first.from, second.to))
  })

  Layout {
    table,
    figure: :cake(flags),
    seats,
    answer: flags.fermat_point(),
    middle: flags.centroid(),
  }
}

pub fn construct(flags: Triangle) -> Construction {
  first = toward_flag(flags.c, flags.a, flags.b)
  second = toward_flag(flags.a, flags.b, flags.c)
  spot = first.meets(second.line)
  stages: List<Stage> = [
    Stage(
      "Raise an equilateral triangle on two flags, and join its tip to the third.",
      first.drawn_to(spot),
    ),
    Stage(
      "Do the same on another pair. The lines cross where each slice is 120°.",
      second.drawn_to(spot),
    ),
  ]
  Construction { stages, spot }
}

// The line to a flag from the tip of the equilateral triangle on the side across from it.
fn toward_flag(flag: Point, from: Point, to: Point) -> Ruling {
  tip = circle.through(from, to).common_chord(circle.through(to, from)).from
  Ruling { line: Segment { from: tip, to: flag }, guides: [arc(from, to, tip), arc(to, from, tip)] }
}
