// A runner is pinned halfway along one side, and its hem has to be parallel to the guests' edge.
import random { Rng }
import ../geometry/point { Point }
import ../geometry/segment { Segment }
import ../rules/drafting { Construction, Stage, parallel }
import ../rules/layout { Layout, Seat, seat_on }
import ../rules/room { odd_table }

pub fn propose(edit rng: Rng, aisle: Int) -> Layout? {
  table = odd_table(edit rng, 4, aisle)
  (edge, track, pin) = (table.edge(0), table.edge(1), table.edge(3).midpoint())

  // However the runner is turned, it has to pass in front of both guests.
  if edge.depth(pin) < 120.0 or edge.fraction_at(pin) > 0.15 or edge.fraction_at(track.to) < 0.85 {
    return none
  }

  var seats = List<Seat>()
  for fraction in [0.2, 0.8] {
    seats.push(seat_on(edge, fraction, :elbow_room(edge.at(fraction), edge.inward(), pin)))
  }

  answer = try track.crossing(edge.moved(pin - edge.from))
  Layout {
    table,
    figure: :runner(pin, edge, track),
    seats,
    track,
    answer,
    middle: track.midpoint(),
  }
}

pub fn construct(pin: Point, edge: Segment, far_side: Segment) -> Construction {
  hem = parallel(pin, edge)
  spot = hem.meets(far_side)
  stages: List<Stage> = [
    Stage("With one opening of the compass, step out a rhombus from the corner.", hem.guides),
    Stage("Opposite sides of a rhombus are parallel.", [hem.ruled_to(spot)]),
  ]
  Construction { stages, spot }
}
