// What the screens for one course have in common.
import ../cast { Delegate }
import ../geometry/point { Point }
import ../rules/banquet { Banquet, course_count }
import ../rules/puzzle { Puzzle }
import ../rules/rehearsal { Rehearsal, tables_counted }
import ../rules/steering
import ../rules/verdict { Verdict }
import ../words

// `name` says how far the player has got, as in "Course 3 of 8".
pub data Course {
  name: Text,
  puzzle: Puzzle,
  start: Point,
  guests: List<Delegate>,
  is_warm_up: Bool = false,
}

pub fn Course.new(feast: Banquet, index: Int) -> Course {
  claim not result.is_warm_up

  task = feast.courses[index]
  Course {
    name: "Course {index + 1} of {course_count}",
    puzzle: task,
    start: steering.start(task.layout),
    guests: cast.guests(feast.number, index, task.layout.seats.size),
  }
}

pub fn Course.rehearsed(practice: Rehearsal, table: Int) -> Course {
  claim result.is_warm_up == rehearsal.is_warm_up(table)

  drill = practice.tables()[table]
  is_warm_up = rehearsal.is_warm_up(table)
  Course {
    name: if is_warm_up { "Warm-up" } else { "Table {table} of {tables_counted}" },
    puzzle: drill.puzzle,
    start: drill.start,
    guests: cast.guests(practice.number, table, drill.puzzle.layout.seats.size),
    is_warm_up,
  }
}

// What the guests make of a piece that hasn't been served.
pub fn Course.preview(self, piece: Point) -> Verdict? {
  // No table that counts gives away a measurement.
  claim (result is not none) == @is_warm_up
  claim if result is some(shown) { identical(shown, verdict.judge(@puzzle, piece)) }

  if @is_warm_up { verdict.judge(@puzzle, piece) } else { none }
}

pub view Heading(course: Course, children: view()) {
  live wording = words.about(course.puzzle.kind)

  <header class="brief">
    <p class="eyebrow">"{course.name} · {@wording.relation}"</p>
    <h1>{@wording.title}</h1>
    children()
  </header>
}
