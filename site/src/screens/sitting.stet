// One banquet, from its first course to its last.
import ../rules/banquet { Banquet, Number, course_count }
import ../saved
import ./course { Course }
import ./placing { Placing }

pub view Sitting(number: Number) {
  live feast = Banquet(number)
  live next = saved.book.served(number).size

  if @next < course_count {
    <Placing
      key={@next}
      course={Course(@feast, @next)}
      on.serve={saved.serve(number, @next, value)}
    />
  }
}
