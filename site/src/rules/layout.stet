// A table that's been laid for one task, and the test of whether it's fit to play on.
import math { tau }
import ../geometry/point { Point, heading }
import ../geometry/polygon { Polygon }
import ../geometry/segment { Segment }
import ./complaint { Reading, grains_per_mark }
import ./figure { Figure }
import ./fitness
import ./gauge { Gauge, Stake }

// A piece is kept this far from any edge that it could fall off, and from the ends of a track.
const rim = 14.0

// `place` is on the table's edge, and `facing` is a unit step into the table.
pub data Seat { place: Point, facing: Point, stake: Stake }

pub fn seat_on(edge: Segment, fraction: F64, take stake: Stake) -> Seat {
  Seat { place: edge.at(fraction), facing: edge.inward(), stake }
}

pub data Layout {
  table: Polygon,
  figure: Figure,
  seats: List<Seat>,
  // The line that the piece slides along, or none if it may go anywhere on the table.
  track: Segment? = none,
  // Where every guest gets the same.
  answer: Point,
  // The simple middle, which the eye tends to offer in place of the answer.
  middle: Point,
}

// The closest place to `point` where the piece may be put.
pub fn Layout.allowed(self, point: Point) -> Point {
  if @track is some(track) {
    track.trimmed(rim).nearest(point)
  } else {
    @table.inset(rim).nearest(point)
  }
}

pub fn Layout.gauges(self, piece: Point) -> List<Gauge> {
  claim result.size == @seats.size
  claim every i, seat in @seats { identical(result[i], seat.stake.gauge(@table, piece)) }

  @seats.map(seat => seat.stake.gauge(@table, piece))
}

pub fn Layout.readings(self, piece: Point) -> List<Reading> {
  // Each guest's reading is of her own stake, so nobody complains of another's treatment.
  claim result.size == @seats.size
  claim every i, seat in @seats { result[i] == seat.stake.gauge(@table, piece).reading(@table) }

  @gauges(piece).map(gauge => gauge.reading(@table))
}

// The layouts that fail this are thrown away, and are never shown.
pub fn Layout.is_sound(self) -> Bool {
  claim result == fitness.is_fit(self)

  @has_a_decent_table()
    and @has_room_for_the_guests()
    and @has_its_answer_on_the_table()
    and @has_a_distinct_middle()
    and @has_one_sharp_answer()
}

fn Layout.has_a_decent_table(self) -> Bool {
  claim result == fitness.is_decent(@table)

  @table.area() >= 90_000.0
    and @table.angles().all(angle => 28.0 <= angle <= 160.0)
    and @table.edges().all(edge => edge.length() >= 110.0)
}

fn Layout.has_room_for_the_guests(self) -> Bool {
  claim result == fitness.are_spaced(@seats)

  for i, seat in @seats {
    if not @seats[..i].all(other => other.place.distance(seat.place) >= 150.0) { return false }
  }

  true
}

// The answer has to be well clear of the limits, or pushing the piece against one would find it.
fn Layout.has_its_answer_on_the_table(self) -> Bool {
  claim result == fitness.is_answer_clear(self)

  track = @track else return @table.clearance(@answer) >= 60.0
  track.length() >= 260.0 and track.trimmed(55.0).nearest(@answer).distance(@answer) < 1e-6
}

// The card can only tell the two apart if the piece can reach either, and they're not neighbors.
fn Layout.has_a_distinct_middle(self) -> Bool {
  claim result == fitness.is_middle_distinct(self)

  @middle.distance(@answer) >= 50.0 and @allowed(@middle).distance(@middle) < 1e-6
}

// The guests are level at the answer, and a hand's width from it they no longer are, whichever way
// the piece has gone. In a nearly degenerate layout, a long streak of places is almost as fair.
fn Layout.has_one_sharp_answer(self) -> Bool {
  claim result == (fitness.are_level(@readings(@answer)) and fitness.is_answer_sharp(self))

  @spread(@answer) <= 10
    and @directions().all(step => @spread(@answer + step * 10.0) >= 3 * grains_per_mark)
}

fn Layout.directions(self) -> List<Point> {
  track = @track else return List.filled_by(24, i => heading(tau * F64(i) / 24.0))
  [track.direction(), track.direction() * -1.0]
}

// The difference between the largest reading and the smallest, in grains.
fn Layout.spread(self, piece: Point) -> Int {
  claim (result <= 10) == fitness.are_level(@readings(piece))
  claim (result >= 3_000_000) == fitness.are_uneven(@readings(piece))

  readings = @readings(piece)
  (readings.max() else 0) - (readings.min() else 0)
}
