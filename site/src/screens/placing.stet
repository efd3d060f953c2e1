// The screen on which the player moves a piece, and then commits to it.
import ../art/findings { Measurements, PlaceCards }
import ../art/portrait { Cameo }
import ../art/scene { Scene }
import ../art/svg
import ../art/tableware { Setting }
import ../cast { Mood }
import ../geometry/point { Point }
import ../rules/room
import ../rules/steering
import ../words
import ./course { Course, Heading }
import ./report { Figures }

// A finger that lands this near the piece carries it from the side, so as not to hide it.
const finger_reach = 90.0

// The pointer that's dragging, and the step from it to the piece.
data Grip { pointer: Int, offset: Point }

fn in_room(event: PointerEvent) -> Point {
  Point { x: event.x, y: event.y } * (room.width / event.width)
}

fn arrow(key: Str) -> Point? {
  match key {
    "ArrowLeft" => Point { x: -1.0 }
    "ArrowRight" => Point { x: 1.0 }
    "ArrowUp" => Point { y: -1.0 }
    "ArrowDown" => Point { y: 1.0 }
    else => none
  }
}

// `children` go under the instruction.
pub view Placing(course: Course, children: view(), on.serve: Point) {
  var moved_to: Point? = none
  var grip: Grip? = none

  live layout = course.puzzle.layout
  live wording = words.about(course.puzzle.kind)
  live piece = @moved_to else course.start
  live preview = course.preview(@piece)
  live moods = if @preview is some(shown) {
    cast.moods(shown.complaint, course.guests.size)
  } else {
    course.guests.map(_ => Mood.watchful)
  }

  fn take_hold(event: PointerEvent) {
    if event.button != 0 or @grip is not none { return }
    offset = @piece - in_room(event)
    is_beside = event.touch and offset.length() <= finger_reach
    @grip = Grip { pointer: event.id, offset: if is_beside { offset } else { Point {} } }
    if not is_beside { drag(event) }
  }

  fn drag(event: PointerEvent) {
    held = @grip else return
    if held.pointer == event.id { @moved_to = @layout.allowed(in_room(event) + held.offset) }
  }

  fn let_go(event: PointerEvent) {
    if @grip?.pointer == event.id { @grip = none }
  }

  fn steer(event: KeyEvent) {
    direction = arrow(event.key) else return
    if event.alt or event.meta { return }
    event.prevent_default()
    @moved_to = steering.nudged(@layout, @piece, direction * (if event.shift { 1.0 } else { 8.0 }))
  }

  fn serve() {
    if @moved_to is some(place) { on.serve(place) }
  }

  <main class="course" on.keydown={steer(event)} on.keydown.enter.prevent={serve()}>
    <div class="stage">
      <svg
        class="playable"
        viewBox="0 0 {room.width} {room.height}"
        role="application"
        aria-label="The table"
        tabindex="0"
        autofocus
        on.pointerdown={take_hold(event)}
        on.pointermove={drag(event)}
        on.pointerup={let_go(event)}
        on.pointercancel={let_go(event)}
        on.lostpointercapture={let_go(event)}
      >
        <Scene layout={@layout} guests={course.guests} moods={@moods} watching={@piece}>
          view underlay() {
            if @preview is some(shown) { <Measurements guests={course.guests} shown={shown}/> }
          }
          <Setting layout={@layout} piece={@piece} is_unfolded={@preview is not none}/>
          <circle class="focus-ring" r="41" transform={svg.moved_to(@piece)}/>
          if @moved_to is none {
            <circle class="beacon" r="46" transform={svg.moved_to(@piece)}/>
          }
          if @preview is some(shown) {
            <PlaceCards layout={@layout} guests={course.guests} shown={shown}/>
          }
        </Scene>
      </svg>
    </div>
    <div class="menu-card">
      <Heading course={course}>
        <p class="instruction">{@wording.instruction}</p>
        children()
      </Heading>
      <section class="notes">
        if @preview is some(shown) {
          <div class="readout"><Figures course={course} verdict={shown}/></div>
        } else {
          <Watchers course={course}/>
        }
        <button class="primary onward" disabled={@moved_to is none} on.click={serve()}>
          {@wording.serve}
        </button>
        if course.is_warm_up {
          <p class="hint">"This one earns no points. The next five count, and show no figures."</p>
        }
        <Hint has_moved={@moved_to is not none}/>
      </section>
    </div>
  </main>
}

view Watchers(course: Course) {
  <div class="watchers">
    <p class="eyebrow">"Watching you closely"</p>
    <ul>
      for guest in course.guests key guest.name {
        <li><Cameo who={guest} mood={:watchful}/>{guest.title}</li>
      }
    </ul>
  </div>
}

view Hint(has_moved: Bool) {
  <p class="hint">
    if has_moved {
      "Adjust it for as long as you like. You serve only once."
    } else {
      "Drag it to where it looks fair."
    }
  </p>
  <p class="hint keys">"The arrow keys move it, finely with Shift. Enter serves."</p>
}
