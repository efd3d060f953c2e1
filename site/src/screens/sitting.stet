// One banquet, from its first course to its card.
import ../geometry/point { Point }
import ../rules/banquet { Banquet, Number, course_count }
import ../rules/score { Points }
import ../saved
import ./afresh { BanquetNotices }
import ./card { Card }
import ./course { Course }
import ./masthead { Masthead }
import ./placing { Placing }
import ./reveal { Reveal }

// `challenged` has the points in the address, which show even if they couldn't be saved.
pub view Sitting(number: Number, challenged: List<Points>?) {
  // The course whose construction or verdict is on show.
  var reviewing: Int? = none

  // A course's points are kept off the masthead until its construction has been drawn.
  var withheld: Int? = none

  live feast = Banquet(number)
  live verdicts = @feast.verdicts(saved.ledger.places(number))
  live next = @verdicts.size
  live settled = @verdicts[..min(@withheld else @next, @next)]
  live remembered = saved.friend(number)
  live friend = challenged else @remembered.points

  fn serve(course: Int, piece: Point) {
    saved.serve(number, course, piece)
    @reviewing = course
    @withheld = course
  }

  <Masthead course_count={course_count} settled={@settled} current={@reviewing else @next}>
    "Banquet {number} · "<b>{banquet.total(@settled).with_noun("point", "points")}</b>
    if @friend is some(theirs) { " · {theirs.sum()} to beat" }
  </Masthead>
  if @reviewing is some(index) and @verdicts.get(index) is some(judged) {
    <Reveal
      key={index}
      course={Course(@feast, index)}
      judged={judged}
      onward={if @next < course_count { "Next course" } else { "See your card" }}
      on.verdict={@withheld = none}
      on.done={@reviewing = none}
    >
      <BanquetNotices/>
    </Reveal>
  } else if @next < course_count {
    <Placing key={@next} course={Course(@feast, @next)} on.serve={serve(@next, value)}>
      <BanquetNotices/>
    </Placing>
  } else {
    <Card feast={@feast} verdicts={@verdicts} friend={@friend} on.review={@reviewing = value}/>
  }
}
