// A ribbon runs from a candlestick to an edge, and has to meet it at a right angle.
import random { Rng }
import ../geometry/point { Point }
import ../geometry/segment { Segment }
import ../rules/drafting { Construction, Stage, perpendicular }
import ../rules/layout { Layout, Seat, seat_on }
import ../rules/room { between, odd_table }

pub fn propose(edit rng: Rng, aisle: Int) -> Layout? {
  table = odd_table(edit rng, 5, aisle)
  track = table.edge(0)
  answer = track.at(between(edit rng, 0.1, 0.9))
  candle = answer + track.inward() * between(edit rng, 230.0, 340.0)

  // Anyone can see a right angle on an edge that's level or upright.
  slant = min(track.direction().x.abs(), track.direction().y.abs())
  if slant < 0.25 or table.clearance(candle) < 45.0 { return none }

  seats: List<Seat> = [
    seat_on(table.edge(-1), 0.5, :slice(candle, track.from)),
    seat_on(table.edge(1), 0.5, :slice(track.to, candle)),
  ]
  Layout { table, figure: :candle(candle, track), seats, track, answer, middle: track.midpoint() }
}

pub fn construct(candle: Point, edge: Segment) -> Construction {
  plumb = perpendicular(candle, edge)
  spot = plumb.meets(edge)
  stages: List<Stage> = [
    Stage(
      "An arc from the candle cuts the edge twice. Swing equal arcs from the cuts.",
      plumb.guides,
    ),
    Stage("The line to their crossing meets the edge squarely.", [plumb.ruled_to(spot)]),
  ]
  Construction { stages, spot }
}
