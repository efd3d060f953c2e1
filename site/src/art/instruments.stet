// The construction as it's being drawn, with the compass and the straightedge that draw it.
import ../geometry/point { Point }
import ../geometry/segment { Segment }
import ../rules/drafting { Stroke }
import ../rules/timeline { Camera, Timeline }
import ./svg

pub view Framed(camera: Camera, children: view()) {
  <g
    class="camera"
    style.translate="{camera.shift.x}px {camera.shift.y}px"
    style.scale="{camera.scale}"
  >
    children()
  </g>
}

// Runs `time` on to the end of the timeline, and again whenever it's put back.
pub view Drawing(timeline: Timeline, edit time: F64) {
  task advance {
    run while @time < timeline.length()

    var last_frame = await Window.next_frame()
    loop {
      now = await Window.next_frame()

      // A hidden tab gets no frames, so a long gap counts as a short one.
      @time += min(now - last_frame, 100.0) / 1000.0
      last_frame = now
    }
  }

  <g class="construction" class.faded={@time >= timeline.length()}>
    for i, cue in timeline.cues key i {
      if cue.drawn(@time) > 0.0 {
        <path
          class="stroke"
          class.ruled={cue.stroke is :line(_)}
          d={ink(cue.stroke, cue.drawn(@time))}
        />
      }
    }
  </g>
  match timeline.instrument(@time) {
    some(:compass(needle, pencil)) => <Compass needle={needle} pencil={pencil}/>
    some(:straightedge(edge, pencil)) => <Straightedge edge={edge} pencil={pencil}/>
    none => {}
  }
}

fn ink(stroke: Stroke, fraction: F64) -> Text {
  match stroke {
    :arc(arc) => svg.arc(arc.circle, arc.start, arc.sweep * fraction)
    :line(line) => svg.line(line.from, line.at(fraction))
  }
}

// The hinge stands above the table. It's drawn up and to the right, and its shadow falls below.
view Compass(needle: Point, pencil: Point) {
  live height = 105.0 + 0.14 * needle.distance(pencil)
  live hinge = needle.toward(pencil, 0.5) + Point { x: 0.45, y: -1.0 } * @height
  live shadow = needle.toward(pencil, 0.5) + Point { x: 0.7, y: 0.3 } * @height

  <g class="compass">
    <path class="shade" d="{svg.line(needle, @shadow)} L {svg.pair(pencil)}"/>
    <path class="steel" d={leg(@hinge, needle, 1.0, 3.0)}/>
    <path class="lead" d={leg(@hinge, pencil, 1.0, 6.0)}/>
    <path class="brass" d={leg(@hinge, needle, 0.84, 6.5)}/>
    <path class="brass" d={leg(@hinge, pencil, 0.84, 6.5)}/>
    <g transform="{svg.moved_to(@hinge)} rotate(24)">
      <rect class="brass" x="-4" y="-34" width="8" height="28" rx="3"/>
      <circle class="brass" r="12"/>
      <circle class="steel" r="4.5"/>
    </g>
  </g>
}

// A leg that goes this fraction of the way to its foot. It tapers, to a point if it gets there.
fn leg(hinge: Point, foot: Point, reach: F64, half_width: F64) -> Text {
  side = (foot - hinge).unit().quarter_turn()
  (knee, end) = (hinge.toward(foot, 0.84), hinge.toward(foot, reach))
  (wide, narrow) = (side * half_width, side * (half_width / 2.0))
  svg.outline([hinge + wide, knee + narrow, end, knee - narrow, hinge - wide])
}

// It has no marks on it, since a construction never measures.
view Straightedge(edge: Segment, pencil: Point) {
  <g class="straightedge">
    <g transform={svg.aimed(edge.from, edge.direction())}>
      <rect class="boxwood" x="-14" y="2" width={edge.length() + 28.0} height="30" rx="2"/>
      <path class="bevel" d="M -14 9 h {edge.length() + 28.0}"/>
    </g>
    <g transform="{svg.moved_to(pencil)} rotate(24)">
      <path class="lead" d="M 0 0 L -5 -18 H 5 Z"/>
      <rect class="pencil" x="-5" y="-96" width="10" height="78" rx="1"/>
    </g>
  </g>
}
