// A round of the game. Its number decides everything, so friends can sit at the same tables.
import random
import time
import ../geometry/point { Point }
import ./figure { Kind }
import ./puzzle { Puzzle }
import ./room
import ./score { Sight }
import ./verdict { Verdict }

// There are few enough that a number is easy to pass on, and that a test can deal them all.
pub const last_number = 9999
pub const course_count = 8
pub const best_total = course_count * score.full_marks

const first_day = time.Date { year: 2027, month: 1, day: 1 }

pub type Number = Int where 1 <= it <= last_number

pub type Banquet { pub readonly number: Number, pub readonly courses: List<Puzzle> }
  claim every kind: Kind { @courses.count(course => course.kind == kind) == 1 }
  claim @courses.size == course_count
  claim every course in @courses {
    room.aisle_round(course.layout.table) == F64(room.banquet_aisle)
  }

pub fn Banquet.new(number: Number) -> Banquet {
  claim result.number == number

  var rng = random.new(number)
  var courses = List<Puzzle>()
  for kind in Kind.all { courses.push(puzzle.deal(kind, edit rng)) }
  rng.shuffle(edit courses)
  Banquet { number, courses }
}

// Judges the courses that have been served, given where each one's piece was put.
pub fn Banquet.verdicts(self, places: [Point]) -> List<Verdict> {
  require places.size <= course_count

  claim result.size == places.size
  claim every i, judged in result { judged.kind == @courses[i].kind }
  claim every i, judged in result { identical(judged, verdict.judge(@courses[i], places[i])) }

  List.filled_by(places.size, i => verdict.judge(@courses[i], places[i]))
}

pub fn total(verdicts: [Verdict]) -> Int {
  claim result == verdicts.sum(judged => score.points(judged.miss))
  claim 0 <= result <= score.full_marks * verdicts.size

  verdicts.sum(judged => judged.points)
}

// The tasks that the player saw in this way.
pub fn kinds_seen(verdicts: [Verdict], sight: Sight) -> List<Kind> {
  claim every kind: Kind {
    result.has(kind) == any judged in verdicts { judged.kind == kind and judged.sight == sight }
  }

  verdicts.filter(judged => judged.sight == sight).map(judged => judged.kind)
}

// The course that a card offers to rehearse.
pub fn weakest(verdicts: [Verdict]) -> Int? {
  claim (result is none) == every judged in verdicts { judged.sight == :keen }
  claim if result is some(course) { is_weakest(course, verdicts, verdicts.size) }

  is_fooled = verdicts.any(judged => judged.sight == :middling)
  var found: Int? = none
  for course, judged in verdicts {
    invariant if found is some(so_far) {
      is_weakest(so_far, verdicts, course)
    } else {
      every i in 0..course { not is_weak(verdicts[i], verdicts) }
    }

    if judged.sight == :keen or (is_fooled and judged.sight != :middling) { continue }
    if found is some(earlier) and verdicts[earlier].points <= judged.points { continue }
    found = course
  }

  found
}

// Of the weak ones among the first `count`, it has the fewest points, and is the earliest that
// does.
spec fn is_weakest(course: Int, verdicts: [Verdict], count: Int) -> Bool {
  0 <= course < count <= verdicts.size
    and is_weak(verdicts[course], verdicts)
    and every i in 0..count {
      not is_weak(verdicts[i], verdicts)
        or verdicts[course].points < verdicts[i].points
        or (verdicts[course].points == verdicts[i].points and course <= i)
    }
}

// It was taken for the middle, or else none was, and it wasn't seen truly.
spec fn is_weak(judged: Verdict, verdicts: [Verdict]) -> Bool {
  judged.sight == :middling
    or (judged.sight != :keen and every other in verdicts { other.sight != :middling })
}

// Everyone who plays on the same date gets the same banquet.
pub fn of_the_day(day: time.Date) -> Number {
  1 + (day.day_number() - first_day.day_number()).floor_mod(last_number)
}
