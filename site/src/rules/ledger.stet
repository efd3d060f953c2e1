// What's saved between visits: where each piece was put, and which banquets have been forgotten.
// All the rest is worked out from that.
import json { Json }
import ../geometry/point { Point }
import ./banquet { Number, course_count }
import ./placement { Placement, continued, is_continued }

pub type Placements = List<Placement> where it.size <= course_count

pub type Ledger { sittings: Map<Number, Placements> = Map(), forgotten: Set<Number> = Set() }
  claim every method { keeps_placements(old self, self) }
  claim every method { stays_forgotten(old self, self) }

pub Ledger is Json

// Nothing that was served is ever changed or lost, at any banquet.
spec fn keeps_placements(before: Ledger, after: Ledger) -> Bool {
  every number: Number {
    every i, earlier in before.served(number) {
      i < after.served(number).size and identical(after.served(number)[i], earlier)
    }
  }
}

spec fn stays_forgotten(before: Ledger, after: Ledger) -> Bool {
  every number: Number {
    not before.is_forgotten(number) or after.is_forgotten(number)
  }
}

pub fn Ledger.new() -> Ledger { Ledger {} }

pub fn Ledger.served(self, number: Number) -> Placements { @sittings.get(number) else [] }

pub fn Ledger.places(self, number: Number) -> List<Point> {
  claim result.size == @served(number).size
  claim every i, placement in @served(number) {
    result[i].x == placement.x and result[i].y == placement.y
  }

  @served(number).map(placement => placement.point())
}

pub fn Ledger.is_finished(self, number: Number) -> Bool { @served(number).size == course_count }

pub fn Ledger.is_forgotten(self, number: Number) -> Bool { @forgotten.has(number) }

// The banquets that the record covers. Only whole ones count, so that every kind of task has been
// tried equally often.
pub fn Ledger.recorded(self) -> List<Number> {
  claim every number: Number {
    result.has(number) == (@served(number).size == 8 and not @forgotten.has(number))
  }

  // None counts twice.
  claim every later in 0..result.size {
    every earlier in 0..later { result[earlier] != result[later] }
  }

  @sittings.keys().filter(number => @is_finished(number) and not @is_forgotten(number))
}

// Only the next course can be served. One that's been served already, perhaps in another tab, keeps
// its first placement, since its answer has been seen.
pub fn Ledger.serve(edit self, number: Number, course: Int, placement: Placement) {
  spec before = old @served(number)
  spec is_next = course == before.size and course < course_count
  claim if is_next {
    identical(@served(number), before + [placement])
  } else {
    identical(self, old self)
  }

  claim every other: Number {
    other == number or identical(@served(other), old @served(other))
  }

  claim identical(@forgotten, old @forgotten)

  served = @served(number)
  if course != served.size or course >= course_count { return }
  @sittings[number] = served + [placement]
}

// Only a finished banquet can be forgotten. Its answers have been seen, so it keeps its placements,
// and no course of it can be served again.
pub fn Ledger.forget(edit self, number: Number) {
  claim @is_forgotten(number) == (old @is_forgotten(number) or old @is_finished(number))
  claim every other: Number {
    other == number or @is_forgotten(other) == old @is_forgotten(other)
  }

  claim identical(@sittings, old @sittings)

  if @is_finished(number) { @forgotten.add(number) }
}

// This ledger, which is the saved one, with all that a tab couldn't save.
pub fn Ledger.joined(self, unsaved: Ledger) -> Ledger {
  claim every number: Number {
    is_continued(@served(number), unsaved.served(number), result.served(number))
  }

  claim every number: Number {
    result.is_forgotten(number) == (@is_forgotten(number) or unsaved.is_forgotten(number))
  }

  claim keeps_placements(self, result) and stays_forgotten(self, result)

  var sittings = @sittings, forgotten = @forgotten
  for number, served in unsaved.sittings { sittings[number] = continued(@served(number), served) }
  for number in unsaved.forgotten { forgotten.add(number) }
  Ledger { sittings, forgotten }
}

// Whether this has a course that the saved ledger lacks.
pub fn Ledger.is_ahead_of(self, saved: Ledger) -> Bool {
  claim result == any number: Number { @served(number).size > saved.served(number).size }

  @sittings.any((number, served) => served.size > saved.served(number).size)
}

// The latest banquet up to `start` that hasn't been begun, or `start` if they all have. It looks
// backward so as not to spoil the banquets of the days to come.
pub fn Ledger.unopened(self, start: Number) -> Number {
  for step in 0..banquet.last_number {
    number = 1 + (start - 1 - step).floor_mod(banquet.last_number)
    if not @sittings.has(number) { return number }
  }

  start
}
