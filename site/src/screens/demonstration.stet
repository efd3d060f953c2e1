// A table that plays by itself: a piece at the simple middle gives offense, and is then put right.
import random
import ../art/findings { FairMark, Measurements, Reactions }
import ../art/instruments { Drawing, Framed }
import ../art/scene { Scene }
import ../art/tableware { Setting }
import ../cast
import ../motion
import ../rules/figure { Kind }
import ../rules/puzzle { Puzzle }
import ../rules/room
import ../rules/timeline { Camera, Timeline }
import ../rules/verdict

const program: List<Kind> = [:teapot, :cloth, :candle, :cake]

// Banquets have seeds from 1 up, so this gives away none of their answers.
fn example(turn: Int) -> Puzzle {
  var rng = random.new(-1 - turn)
  puzzle.deal(program[turn % program.size], edit rng)
}

pub view Demonstration() {
  var turn = 0

  <svg
    viewBox="0 0 {room.width} {room.height}"
    role="img"
    aria-label="A compass and a straightedge find the fair spot on a table, while its guests look on."
  >
    <Example key={@turn} sample={example(@turn)} turn={@turn} on.done={@turn += 1}/>
  </svg>
}

view Example(sample: Puzzle, turn: Int, on.done) {
  live layout = sample.layout
  live guests = cast.guests(0, turn, @layout.seats.size)
  live timeline = Timeline(sample.construction())

  var time = motion.starting_time(@timeline)

  live is_drawing = @time < @timeline.length()
  live shown = verdict.judge(sample, if @is_drawing { @layout.middle } else { @layout.answer })

  task move_on {
    run while not @is_drawing

    await sleep(4s)
    if not motion.is_reduced() { await on.done() }
  }

  <Framed camera={if @is_drawing { @timeline.camera() } else { Camera {} }}>
    <Scene
      layout={@layout}
      guests={@guests}
      moods={cast.moods(@shown.complaint, @guests.size)}
      watching={@shown.piece}
    >
      view underlay() { <Measurements guests={@guests} shown={@shown}/> }
      <Setting layout={@layout} piece={@shown.piece} is_unfolded={true}/>
      <Reactions layout={@layout} guests={@guests} shown={@shown}/>
      <Drawing timeline={@timeline} time={edit @time}/>
      if @time >= @timeline.last_stroke_ends { <FairMark at={@layout.answer}/> }
    </Scene>
  </Framed>
}
