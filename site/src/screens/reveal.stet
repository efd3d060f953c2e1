// The screen that follows a placement.
import ../art/findings { FairMark, Legend, Measurement, MiddleMark, Outcry, PlaceCard }
import ../art/scene { Scene }
import ../art/tableware { Setting }
import ../cast
import ../rules/room
import ../rules/verdict { Verdict }
import ../words
import ./course { Course, Heading }
import ./report { Figures, Objection, Score }

pub view Reveal(course: Course, judged: Verdict, onward: Str, on.done) {
  var is_put_right = false

  live layout = course.puzzle.layout
  live wording = words.about(course.puzzle.kind)
  live shown = if @is_put_right { verdict.judge(course.puzzle, @layout.answer) } else { judged }

  <main class="course">
    <div class="stage">
      <svg viewBox="0 0 {room.width} {room.height}" role="group" aria-label="The table">
        <MeasuredTable course={course} shown={@shown}/>
      </svg>
      <Legend></Legend>
    </div>
    <div class="menu-card">
      <Heading course={course}>
        <p class="moral">
          "The fair spot is {@wording.answer}. The simple middle is {@wording.middle}."
        </p>
      </Heading>
      <section class="notes">
        <Score verdict={judged}/>
        <Objection course={course} verdict={@shown}/>
        <Figures course={course} verdict={@shown}/>
        <div class="second-looks">
          <button aria-pressed={@is_put_right} on.click={@is_put_right = not @is_put_right}>
            "Put it right"
          </button>
        </div>
        <button class="primary onward" autofocus on.click={on.done()}>{onward}</button>
      </section>
    </div>
  </main>
}

view MeasuredTable(course: Course, shown: Verdict) {
  live layout = course.puzzle.layout

  <Scene
    layout={@layout}
    guests={course.guests}
    moods={cast.moods(shown.complaint, course.guests.size)}
    watching={shown.piece}
  >
    for seat, gauge in shown.gauges key seat {
      <Measurement gauge={gauge} who={course.guests[seat]}/>
    }
    <Setting layout={@layout} piece={shown.piece} is_served={true}/>
    for i, seat in @layout.seats key i {
      <PlaceCard seat={seat} who={course.guests[i]} figure={shown.figure(i)}/>
    }
    <MiddleMark at={@layout.middle}/>
    <FairMark at={@layout.answer}/>
    if shown.complaint?.slighted is some(seat) {
      <Outcry seat={@layout.seats[seat]} who={course.guests[seat]}/>
    }
  </Scene>
}
