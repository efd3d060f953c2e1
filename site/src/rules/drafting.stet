// Compass and straightedge. A construction finds its points only where circles and lines cross, so
// it reaches the answer by another road than the formula that laid the table.
import math { pi, tau }
import ../geometry/circle { Circle }
import ../geometry/point { Point }
import ../geometry/segment { Segment }

// A draftsman runs each stroke a little past the points that matter. This is in centimeters.
const overshoot = 22.0

// The angles are in radians, and a negative sweep goes counterclockwise.
pub data Arc { circle: Circle, start: F64, sweep: F64 }
pub type Stroke = arc(Arc) | line(Segment)

pub data Stage { caption: Text, strokes: List<Stroke> }
pub data Construction { stages: List<Stage>, spot: Point }

pub fn Stage.new(caption: Str, take strokes: List<Stroke>) -> Stage { Stage { caption, strokes } }

pub fn Construction.strokes(self) -> List<Stroke> { @stages.flat_map(stage => stage.strokes) }

// Where the pencil is when this fraction of the stroke has been drawn.
pub fn Stroke.at(self, fraction: F64) -> Point {
  match self {
    :arc(arc) => arc.circle.at(arc.start + arc.sweep * fraction)
    :line(line) => line.at(fraction)
  }
}

pub fn Stroke.length(self) -> F64 {
  match self {
    :arc(arc) => arc.circle.radius * arc.sweep.abs()
    :line(line) => line.length()
  }
}

// The shorter arc between two points of a circle.
pub fn arc(center: Point, from: Point, to: Point) -> Stroke {
  ring = circle.through(center, from)
  sweep = (center.sweep(from, to) + pi).floor_mod(tau) - pi
  extra = (overshoot / ring.radius).copysign(sweep)
  :arc(Arc { circle: ring, start: (from - center).angle() - extra, sweep: sweep + 2.0 * extra })
}

// A scratch of the compass, just long enough to show one point.
pub fn scratch(center: Point, point: Point) -> Stroke { arc(center, point, point) }

pub fn whole_circle(center: Point, point: Point) -> Stroke {
  :arc(Arc { circle: circle.through(center, point), start: (point - center).angle(), sweep: tau })
}

pub fn rule(from: Point, to: Point) -> Stroke { :line(Segment { from, to }.trimmed(-overshoot)) }

// A line between two known points, with the strokes that found them.
pub data Ruling { line: Segment, guides: List<Stroke> = [] }

pub fn Ruling.meets(self, other: Segment) -> Point {
  @line.crossing(other) else panic("a sound layout's lines aren't parallel")
}

// Rules the line, which goes on as far as `point` if that's beyond its ends.
pub fn Ruling.ruled_to(self, point: Point) -> Stroke {
  fraction = @line.fraction_at(point)
  rule(@line.at(min(fraction, 0.0)), @line.at(max(fraction, 1.0)))
}

pub fn Ruling.drawn_to(self, point: Point) -> List<Stroke> { @guides + [@ruled_to(point)] }

// The line of the points that are equally far from `a` and `b`.
pub fn perpendicular_bisector(a: Point, b: Point) -> Ruling {
  radius = 0.62 * a.distance(b)
  line = Circle { center: a, radius }.common_chord(Circle { center: b, radius })
  Ruling { line, guides: [arc(a, line.from, line.to), arc(b, line.to, line.from)] }
}

// The line that halves the corner at `tip`, whose edges lead clockwise to `first` and then
// `second`.
pub fn angle_bisector(tip: Point, first: Point, second: Point) -> Ruling {
  radius = 0.45 * min(tip.distance(first), tip.distance(second))
  ring = Circle { center: tip, radius }
  a = ring.chord(Segment { from: tip, to: first }).to
  b = ring.chord(Segment { from: tip, to: second }).to
  far = Circle { center: a, radius }.common_chord(Circle { center: b, radius }).from
  Ruling {
    line: Segment { from: tip, to: far },
    guides: [arc(tip, a, b), scratch(a, far), scratch(b, far)],
  }
}

// The line from a point that meets an edge squarely. The point is on the edge's right.
pub fn perpendicular(point: Point, edge: Segment) -> Ruling {
  Segment { from: a, to: b } = Circle { center: point, radius: 1.2 * edge.depth(point) }.chord(edge)
  radius = 0.62 * a.distance(b)
  beyond = Circle { center: a, radius }.common_chord(Circle { center: b, radius }).from
  var guides: List<Stroke> = [arc(point, a, b), scratch(a, beyond), scratch(b, beyond)]

  // An edge that's too short for the first arc to cut twice has to be carried on.
  if edge.fraction_at(a) < 0.0 or edge.fraction_at(b) > 1.0 { guides.insert(0, rule(a, b)) }
  Ruling { line: Segment { from: point, to: beyond }, guides }
}

// The line through a point that's parallel to `base`, as the far side of a rhombus.
pub fn parallel(point: Point, base: Segment) -> Ruling {
  ring = circle.through(base.from, point)
  mark = ring.chord(base).to
  crossings = Circle { ..ring, center: point }.common_chord(Circle { ..ring, center: mark })
  far = if base.depth(point) > 0.0 { crossings.to } else { crossings.from }
  Ruling {
    line: Segment { from: point, to: far },
    guides: [arc(base.from, point, mark), scratch(mark, far), scratch(point, far)],
  }
}
