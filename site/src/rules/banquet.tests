import codec
import json
import math { pi }
import sha256
import ./figure { Figure }
import ./gauge { Stake }

test "every banquet can be dealt, and every construction reaches its answer" {
  for number in 1..=last_number {
    courses = Banquet(number).courses
    expect courses.map(course => course.kind.name).sorted()
      == Kind.all.map(kind => kind.name).sorted()
    for course in courses {
      expect course.construction().spot.distance(course.layout.answer) < 1e-6
    }
  }
}

// The fingerprints call each task what a saved rehearsal does, so the Candle is "square" in them.
pub fn saved_name(kind: Kind) -> Text { json.encode(kind).replace(`"`, "") }

// Links that have been shared, and ledgers that have been saved, only hold a banquet's number.
test "a number keeps its tables" {
  answers = Banquet(1).courses.map(course => {
    answer = course.layout.answer
    "{saved_name(course.kind)} {answer.x.to_fixed(0)},{answer.y.to_fixed(0)}"
  })

  expect answers == [
    "runner 504,278", "teapot 375,356", "cloth 545,352", "corner 382,303", "sugar 372,342",
    "cake 408,273", "square 620,387", "border 624,434",
  ]
}

// Each place is written to a tenth of a millimeter. Many fall exactly on a half or a tenth, so the
// rounding is offset by a fraction that none has, and a float's last digit can't tip it.
pub fn written(places: [Point]) -> Text {
  numbers = places.flat_map(place => [place.x, place.y])
  numbers.map(number => "{(100.0 * number + 1.0 / pi).floor()}").join(" ")
}

fn given_points(given: Figure) -> List<Point> {
  match given {
    :teapot(three) | :cloth(three) | :cake(three) | :corner(three) => three.corners()
    :sugar(first, second, rail) => [first, second, rail.from, rail.to]
    :candle(candle, edge) => [candle, edge.from, edge.to]
    :runner(pin, edge, far_side) => [pin, edge.from, edge.to, far_side.from, far_side.to]
    :border(top) => top.corners
  }
}

fn describe_stake(stake: Stake) -> Text {
  match stake {
    :reach(chair) => "reach {written([chair])}"
    :hem(edge) => "hem {written([edge.from, edge.to])}"
    :slice(from, to) => "slice {written([from, to])}"
    :wedge(tip, arm) => "wedge {written([tip, arm])}"
    :elbow_room(chair, ahead, pin) => "elbow room {written([chair, ahead, pin])}"
    :territory(corners) => "territory {written(corners)}"
  }
}

// All that a player sees of a course, or is judged by.
pub fn describe(course: Puzzle) -> Text {
  layout = course.layout
  var text = "{saved_name(course.kind)} {written(given_points(layout.figure))}\n"
  text.add("table {written(layout.table.corners)}\n")
  if layout.track is some(track) { text.add("track {written([track.from, track.to])}\n") }
  for seat in layout.seats {
    text.add("seat {written([seat.place, seat.facing])} {describe_stake(seat.stake)}\n")
  }

  text + "answer {written([layout.answer])}\nmiddle {written([layout.middle])}\n"
}

fn fingerprint(first: Number, last: Number) -> Text {
  var hash = sha256.Sha256()
  for number in first..=last {
    for course in Banquet(number).courses { hash.add(describe(course)) }
  }

  "{first} to {last}: {codec.hex(hash.digest()[..8])}"
}

const fingerprints: Str = embed "fingerprints.txt"

// If this fails, links and saved games have come to mean other tables. Undo the change to the
// dealing, and leave fingerprints.txt as it is.
test "every number keeps its tables, in their order" {
  set_time_limit(5m)
  lines = fingerprints.lines()
  expect lines.size == last_number.ceil_div(100)
  for hundreds, line in lines {
    expect fingerprint(100 * hundreds + 1, min(100 * hundreds + 100, last_number)) == line
  }
}

test "each day has the next banquet, and the numbers go round in either direction" {
  days = ["2026-12-31", "2027-01-01", "2027-01-02", "2054-05-17", "2054-05-18"]
  numbers = days.map(day => of_the_day(time.Date.parse(day) else panic("that's a date")))
  expect numbers == [9999, 1, 2, 9999, 1]
}
