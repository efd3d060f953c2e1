// Plays a construction out in time: what has been drawn so far, and where the instruments are.
import ../geometry/point { Point }
import ../geometry/segment { Segment }
import ./drafting { Construction, Stage, Stroke }
import ./room

// These are in seconds, as all times here are.
const opening_pause = 0.5
const closing_pause = 0.8
const travel_time = 0.3

// The instrument sets off for a stroke at `start`, and begins to draw once it has arrived.
pub data Cue { stroke: Stroke, stage: Int, start: F64, end: F64 }

pub fn Cue.drawn(self, time: F64) -> F64 { eased(@start + travel_time, @end, time) }

fn eased(start: F64, end: F64, time: F64) -> F64 {
  fraction = ((time - start) / (end - start)).clamp(0.0, 1.0)
  fraction * fraction * (3.0 - 2.0 * fraction)
}

pub type Instrument =
  | compass(needle: Point, pencil: Point)
  | straightedge(edge: Segment, pencil: Point)

// A point of the room is shown at `point * scale + shift`.
pub data Camera { shift: Point = Point {}, scale: F64 = 1.0 }

pub data Timeline { cues: List<Cue>, last_stroke_ends: F64 }

pub fn Timeline.new(construction: Construction) -> Timeline {
  var cues = List<Cue>(), clock = opening_pause
  for stage, Stage { strokes, .. } in construction.stages {
    for stroke in strokes {
      end = clock + travel_time + min(0.15 + stroke.length() / 900.0, 1.3)
      cues.push(Cue { stroke, stage, start: clock, end })
      clock = end
    }
  }

  Timeline { cues, last_stroke_ends: clock }
}

pub fn Timeline.length(self) -> F64 { @last_stroke_ends + closing_pause }

pub fn Timeline.stage(self, time: F64) -> Int {
  @cues.last_where(cue => cue.start <= time)?.stage else 0
}

pub fn Timeline.instrument(self, time: F64) -> Instrument? {
  index = try @cues.find_where(cue => cue.start <= time < cue.end)
  cue = @cues[index]
  pencil = cue.stroke.at(cue.drawn(time))
  match cue.stroke {
    :line(edge) => :straightedge(edge, pencil)
    :arc(arc) => {
      // Between two arcs, the compass is carried across and not put away.
      some(Cue { stroke: :arc(last), .. }) =
        @cues.get(index - 1) else return :compass(arc.circle.center, pencil)
      travel = eased(cue.start, cue.start + travel_time, time)
      needle = last.circle.center.toward(arc.circle.center, travel)
      :compass(needle, last.circle.at(last.start + last.sweep).toward(pencil, travel))
    }
  }
}

// Some constructions reach past the walls, so the camera draws back until every stroke is in view.
pub fn Timeline.camera(self) -> Camera {
  var low = Point {}, high = Point { x: room.width, y: room.height }
  for cue in @cues {
    for step in 0..=32 {
      point = cue.stroke.at(F64(step) / 32.0)
      low = Point { x: min(low.x, point.x - 12.0), y: min(low.y, point.y - 12.0) }
      high = Point { x: max(high.x, point.x + 12.0), y: max(high.y, point.y + 12.0) }
    }
  }

  scale = min(room.width / (high.x - low.x), room.height / (high.y - low.y))
  Camera { shift: room.center - low.toward(high, 0.5) * scale, scale }
}
