// All that follows from putting a piece down.
import ../geometry/point { Point, apart }
import ./complaint { Complaint, Reading }
import ./figure { Kind }
import ./gauge { Gauge }
import ./puzzle { Puzzle }
import ./score { Centimeters, Points, Sight }

pub type Verdict {
  pub readonly kind: Kind,
  pub readonly piece: Point,
  // These two have an item for each seat.
  pub readonly gauges: List<Gauge>,
  pub readonly readings: List<Reading>,
  pub readonly complaint: Complaint?,
  pub readonly miss: Centimeters,
  pub readonly points: Points,
  pub readonly sight: Sight,
  // How far the piece went toward the simple middle, where the answer is 0 and the middle is 1.
  pub readonly pull: F64,
  pub readonly is_wild: Bool,
}
  claim @complaint == complaint.complaint(@readings, @kind.wish)
  // No guest has reason to think herself worse off than the one who objects.
  claim if @complaint is some(objection) {
    every other in @readings {
      if @kind.wish == :more {
        other >= @readings[objection.slighted]
      } else {
        other <= @readings[objection.slighted]
      }
    }
  }
  claim @points == score.points(@miss)
  claim if @is_wild { @sight == :astray }

// The figure that a guest is shown, as in "214 cm".
pub fn Verdict.figure(self, seat: Int) -> Text {
  @gauges[seat].unit().show(complaint.marks(@readings[seat]))
}

// The place is brought onto the table first, since a saved one may have been changed by hand.
pub fn judge(puzzle: Puzzle, place: Point) -> Verdict {
  claim result.kind == puzzle.kind
  claim identical(result.piece, puzzle.layout.allowed(place))
  claim identical(result.gauges, puzzle.layout.gauges(result.piece))
  claim result.readings == puzzle.layout.readings(result.piece)

  spec answer = puzzle.layout.answer
  spec middle = puzzle.layout.middle
  claim F64(result.miss) == apart(result.piece, answer).round()
  claim result.sight
    == score.sight(result.miss, between(result.piece, middle), between(middle, answer))
  claim result.is_wild
    == (result.sight == :astray and result.miss > between(middle, answer) * 3 / 2)

  // Rounding never gets a player accused of choosing the middle.
  claim if result.sight == :middling { apart(result.piece, middle) < apart(result.piece, answer) }

  // A piece that's right on the middle is always caught, and never earns more than 20 points.
  claim if identical(result.piece, middle) { result.sight == :middling and result.points <= 20 }

  layout = puzzle.layout
  piece = layout.allowed(place)
  readings = layout.readings(piece)
  miss = between(piece, layout.answer)
  to_middle = between(piece, layout.middle)
  proof rounding_keeps_order(apart(piece, middle), apart(piece, answer), to_middle, miss)
  middle_miss = between(layout.middle, layout.answer)
  sight = score.sight(miss, to_middle, middle_miss)
  lure = layout.middle - layout.answer
  Verdict {
    kind: puzzle.kind,
    piece,
    gauges: layout.gauges(piece),
    complaint: complaint.complaint(readings, puzzle.kind.wish),
    readings,
    miss,
    points: score.points(miss),
    sight,
    pull: (piece - layout.answer).dot(lure) / lure.dot(lure),
    is_wild: score.is_wild(sight, miss, middle_miss),
  }
}

fn between(a: Point, b: Point) -> Centimeters {
  claim F64(result) == apart(a, b).round()
  claim if identical(a, b) { result == 0 }
  claim if apart(a, b) >= 50.0 { result >= 50 }

  a.distance(b).round().to_int(0, 2000) else panic("both places are in the room")
}

proof fn rounding_keeps_order(near: F64, far: F64, less: Centimeters, more: Centimeters) {
  require F64(less) == near.round(), F64(more) == far.round()

  claim if less < more { near < far }

  prove 0.0 <= near.round() <= 2001.0 and 0.0 <= far.round() <= 2001.0
  prove -1.0 <= near <= 2002.0 and -1.0 <= far <= 2002.0
  prove if less < more { F64(less) < F64(more) }
  prove if less < more { near < far + 1e-9 }
  prove if far <= near { far.round() <= near.round() }
}
