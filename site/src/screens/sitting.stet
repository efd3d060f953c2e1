// One banquet, from its first course to its last.
import ../geometry/point { Point }
import ../rules/banquet { Banquet, Number, course_count }
import ../saved
import ./course { Course }
import ./placing { Placing }
import ./reveal { Reveal }

pub view Sitting(number: Number) {
  // The course whose verdict is on show.
  var reviewing: Int? = none

  live feast = Banquet(number)
  live verdicts = @feast.verdicts(saved.book.places(number))
  live next = @verdicts.size

  fn serve(course: Int, piece: Point) {
    saved.serve(number, course, piece)
    @reviewing = course
  }

  if @reviewing is some(index) and @verdicts.get(index) is some(judged) {
    <Reveal
      key={index}
      course={Course(@feast, index)}
      judged={judged}
      onward={if @next < course_count { "Next course" } else { "See your card" }}
      on.done={@reviewing = none}
    />
  } else if @next < course_count {
    <Placing key={@next} course={Course(@feast, @next)} on.serve={serve(@next, value)}/>
  }
}
