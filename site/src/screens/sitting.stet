// One banquet, from its first course to its card.
import ../rules/banquet { Banquet, Number, course_count }
import ../rules/score { Points }
import ../saved
import ./banquet_card { BanquetCard }
import ./course { Course }
import ./masthead { Masthead }
import ./notices { BanquetNotices }
import ./round { Round, pacing }

// `challenged` has the points in the address, which show even if they couldn't be saved.
pub view Sitting(number: Number, challenged: List<Points>?) {
  live feast = Banquet(number)
  live verdicts = @feast.verdicts(saved.ledger.places(number))
  live pace = pacing(@verdicts)
  live remembered = saved.friend(number)
  live friend = challenged else @remembered.points

  <Masthead course_count={course_count} settled={@pace.settled} current={@pace.current}>
    "Banquet {number} · "<b>{banquet.total(@pace.settled).with_noun("point", "points")}</b>
    if @friend is some(theirs) { " · {theirs.sum()} to beat" }
  </Masthead>
  <Round
    pace={@pace}
    course_count={course_count}
    course={index => Course(@feast, index)}
    onward="Next course"
    on.serve={saved.serve(number, value.index, value.piece)}
  >
    view notices() { <BanquetNotices/> }
    view card() {
      <BanquetCard
        feast={@feast}
        verdicts={@verdicts}
        friend={@friend}
        on.review={@pace.review(value)}
      />
    }
  </Round>
}
