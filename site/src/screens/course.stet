// What the screens for one course have in common.
import ../cast { Delegate }
import ../rules/banquet { Banquet, course_count }
import ../rules/puzzle { Puzzle }
import ../words

pub data Course { index: Int, puzzle: Puzzle, guests: List<Delegate> }

pub fn Course.new(feast: Banquet, index: Int) -> Course {
  task = feast.courses[index]
  Course { index, puzzle: task, guests: cast.guests(feast.number, index, task.layout.seats.size) }
}

pub view Heading(course: Course, children: view()) {
  live wording = words.about(course.puzzle.kind)

  <header class="brief">
    <p class="eyebrow">"Course {course.index + 1} of {course_count} · {@wording.relation}"</p>
    <h1>{@wording.title}</h1>
    children()
  </header>
}
