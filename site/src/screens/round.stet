// What a banquet and a rehearsal have in common. Each course is placed and then revealed, and a
// card comes after the last.
import ../geometry/point { Point }
import ../rules/verdict { Verdict }
import ./course { Course }
import ./placing { Placing }
import ./reveal { Reveal }

// How far the player has got, given the verdicts on the courses that she has served.
pub helper pacing(verdicts: List<Verdict>) {
  // The course whose construction or verdict is on show.
  pub var reviewing: Int? = none

  // A course's points are kept off the masthead until its construction has been drawn.
  var withheld: Int? = none

  pub live next = verdicts.size
  pub live current = @reviewing else @next
  pub live reviewed = verdicts.get(try @reviewing)

  // The verdicts that the player has been shown.
  pub live settled = verdicts[..min(@withheld else @next, @next)]

  // A course that has just been served is unveiled, and its verdict settles it. One that's opened
  // again from the card is only reviewed, so its points stay.
  pub fn unveil(index: Int) {
    @reviewing = index
    @withheld = index
  }

  pub fn settle() { @withheld = none }
  pub fn review(index: Int) { @reviewing = index }
  pub fn go_on() { @reviewing = none }
}

pub data Serving { index: Int, piece: Point }

// `onward` labels the button between two courses, and `notices` go under each instruction.
pub view Round(
  pace: pacing,
  course_count: Int,
  course: fn(Int) -> Course,
  onward: Str,
  notices: view(),
  card: view(),
  on.serve: Serving,
) {
  live is_over = pace.next >= course_count

  fn serve(index: Int, piece: Point) {
    on.serve(Serving { index, piece })
    pace.unveil(index)
  }

  if pace.reviewing is some(index) and pace.reviewed is some(judged) {
    <Reveal
      key={index}
      course={course(index)}
      judged={judged}
      onward={if @is_over { "See your card" } else { onward }}
      on.verdict={pace.settle()}
      on.done={pace.go_on()}
    >
      notices()
    </Reveal>
  } else if not @is_over {
    <Placing key={pace.next} course={course(pace.next)} on.serve={serve(pace.next, value)}>
      notices()
    </Placing>
  } else {
    card()
  }
}
