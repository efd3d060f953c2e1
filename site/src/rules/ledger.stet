// What's saved between visits: where each piece was put. All the rest is worked out from that.
import json { Json }
import ../geometry/point { Point }
import ./banquet { Number, course_count }
import ./room

pub data Placement { x: F64, y: F64 } where 0.0 <= x <= room.width and 0.0 <= y <= room.height
pub Placement is Json

pub fn Placement.point(self) -> Point { Point { x: @x, y: @y } }

pub type Placements = List<Placement> where it.size <= course_count

pub type Ledger { pub readonly sittings: Map<Number, Placements> = Map() }
  claim every method { keeps_placements(old self, self) }

pub Ledger is Json

// Nothing that was served is ever changed or lost, at any banquet.
spec fn keeps_placements(before: Ledger, after: Ledger) -> Bool {
  every number: Number {
    every i, earlier in before.served(number) {
      i < after.served(number).size and identical(after.served(number)[i], earlier)
    }
  }
}

pub fn Ledger.new() -> Ledger { Ledger {} }

pub fn Ledger.served(self, number: Number) -> Placements { @sittings.get(number) else [] }

pub fn Ledger.places(self, number: Number) -> List<Point> {
  claim result.size == @served(number).size
  claim every i, placement in @served(number) {
    result[i].x == placement.x and result[i].y == placement.y
  }

  @served(number).map(placement => placement.point())
}

pub fn Ledger.is_finished(self, number: Number) -> Bool { @served(number).size == course_count }

// Only the next course can be served. One that's been served already, perhaps in another tab, keeps
// its first placement, since its answer has been seen.
pub fn Ledger.serve(edit self, number: Number, course: Int, placement: Placement) {
  spec before = old @served(number)
  spec is_next = course == before.size and course < course_count
  claim if is_next {
    identical(@served(number), before + [placement])
  } else {
    identical(self, old self)
  }

  claim every other: Number {
    other == number or identical(@served(other), old @served(other))
  }

  served = @served(number)
  if course != served.size or course >= course_count { return }
  @sittings[number] = served + [placement]
}

// The latest banquet up to `start` that hasn't been begun, or `start` if they all have. It looks
// backward so as not to spoil the banquets of the days to come.
pub fn Ledger.unopened(self, start: Number) -> Number {
  for step in 0..banquet.last_number {
    number = 1 + (start - 1 - step).floor_mod(banquet.last_number)
    if not @sittings.has(number) { return number }
  }

  start
}
