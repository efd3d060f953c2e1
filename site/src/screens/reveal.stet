// The screen that follows a placement. The construction draws itself, and then comes the verdict.
import ../art/findings { FairMark, Legend, Measurements, MiddleMark, Reactions }
import ../art/instruments { Drawing, Framed }
import ../art/scene { Scene }
import ../art/tableware { Setting }
import ../cast { Mood }
import ../motion
import ../rules/drafting { Construction }
import ../rules/room
import ../rules/timeline { Camera, Timeline }
import ../rules/verdict { Verdict }
import ../words
import ./course { Course, Heading }
import ./report { Figures, Objection, Score }

// `children` go under the instruction.
pub view Reveal(
  course: Course,
  judged: Verdict,
  onward: Str,
  children: view(),
  on.verdict,
  on.done,
) {
  live layout = course.puzzle.layout
  live wording = words.about(course.puzzle.kind)
  live construction = course.puzzle.construction()
  live timeline = Timeline(@construction)

  var time = motion.starting_time(@timeline)
  var is_put_right = false

  live is_drawing = @time < @timeline.length()
  live shown = if @is_put_right { verdict.judge(course.puzzle, @layout.answer) } else { judged }
  live moods = if @is_drawing {
    course.guests.map(_ => Mood.watchful)
  } else {
    cast.moods(@shown.complaint, course.guests.size)
  }

  task announce {
    run while not @is_drawing

    // A phone has room for the table and the verdict together, but only from the top of the page.
    Window.scroll("html", 0, 0)
    on.verdict()
  }

  fn draw_again() {
    @time = 0.0
    @is_put_right = false
  }

  <main class="course revealed">
    <div class="stage" class.partitioned={course.puzzle.kind == :border}>
      <svg viewBox="0 0 {room.width} {room.height}" role="group" aria-label="The table">
        <Framed camera={if @is_drawing { @timeline.camera() } else { Camera {} }}>
          <Scene layout={@layout} guests={course.guests} moods={@moods} watching={@shown.piece}>
            view underlay() {
              if not @is_drawing { <Measurements guests={course.guests} shown={@shown}/> }
            }
            <g class="setting" class.dimmed={@is_drawing}>
              <Setting layout={@layout} piece={@shown.piece} is_unfolded={true}/>
            </g>
            // When the camera comes back in, lines that left the room would cross the words above
            // it and below it. At the sides they may run on.
            <clipPath id="room">
              <rect x={-room.width} y="0" width={3.0 * room.width} height={room.height}/>
            </clipPath>
            <g clip-path={if not @is_drawing { "url(#room)" }}>
              <Drawing timeline={@timeline} time={edit @time}/>
            </g>
            if not @is_drawing {
              <Reactions layout={@layout} guests={course.guests} shown={@shown}/>
              <MiddleMark at={@layout.middle}/>
            }
            if @time >= @timeline.last_stroke_ends { <FairMark at={@layout.answer}/> }
          </Scene>
        </Framed>
      </svg>
      <div class="key" class.waiting={@is_drawing}><Legend/></div>
    </div>
    <div class="menu-card">
      <Heading course={course}>
        <p class="instruction">{@wording.instruction}</p>
        children()
      </Heading>
      if @is_drawing {
        <section class="notes">
          <Stages construction={@construction} current={@timeline.stage(@time)}/>
          <button class="ivory onward" autofocus on.click={@time = @timeline.length()}>
            "Skip to the verdict"
          </button>
        </section>
      } else {
        <section class="notes">
          <Score course={course} verdict={judged}/>
          <Objection course={course} verdict={@shown}/>
          <Figures course={course} verdict={@shown}/>
          <p class="moral">
            "The fair spot is {@wording.answer}. The simple middle is {@wording.middle}."
          </p>
          <div class="second-looks">
            <button
              class="ivory"
              aria-pressed={@is_put_right}
              on.click={@is_put_right = not @is_put_right}
            >
              "Put it right"
            </button>
            <button class="ivory" on.click={draw_again()}>"Draw it again"</button>
          </div>
          <button
            class="primary onward"
            autofocus
            aria-describedby="objection"
            on.click={on.done()}
          >
            {onward}
          </button>
        </section>
      }
    </div>
  </main>
}

view Stages(construction: Construction, current: Int) {
  <div>
    <p class="eyebrow">"By compass and straightedge"</p>
    <ol class="stages">
      for i, stage in construction.stages key i {
        <li aria-current={if i == current { "step" }}>
          {stage.caption}
        </li>
      }
    </ol>
  </div>
}
