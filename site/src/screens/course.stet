// What the screens for one course have in common.
import ../cast { Delegate }
import ../geometry/point { Point }
import ../rules/banquet { Banquet, course_count }
import ../rules/puzzle { Puzzle }
import ../rules/steering
import ../words

// `name` says how far the player has got, as in "Course 3 of 8".
pub data Course { name: Text, puzzle: Puzzle, start: Point, guests: List<Delegate> }

pub fn Course.new(feast: Banquet, index: Int) -> Course {
  task = feast.courses[index]
  Course {
    name: "Course {index + 1} of {course_count}",
    puzzle: task,
    start: steering.start(task.layout),
    guests: cast.guests(feast.number, index, task.layout.seats.size),
  }
}

pub view Heading(course: Course, children: view()) {
  live wording = words.about(course.puzzle.kind)

  <header class="brief">
    <p class="eyebrow">"{course.name} · {@wording.relation}"</p>
    <h1>{@wording.title}</h1>
    children()
  </header>
}
