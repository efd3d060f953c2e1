// Where a piece starts, and how the arrow keys move it.
import ../geometry/point { Point }
import ./layout { Layout }

// A piece starts out of the way, so that it suggests neither the answer nor the middle.
pub fn start(layout: Layout) -> Point {
  track = layout.track else return layout.table.inset(42.0).corner(1)

  // Most middles are halfway along the track, but the sugar's can be anywhere on its rail. The
  // answer has no say in which end it is, since that would hint at it.
  layout.allowed(if track.fraction_at(layout.middle) < 0.45 { track.to } else { track.from })
}

// Both ends of a track, or the one start of a piece that's free.
pub fn possible_starts(layout: Layout) -> List<Point> {
  track = layout.track else return [start(layout)]
  [layout.allowed(track.from), layout.allowed(track.to)]
}

// On a track, the piece takes a whole step toward whichever end lies more in the step's direction.
pub fn nudged(layout: Layout, piece: Point, step: Point) -> Point {
  track = layout.track else return layout.allowed(piece + step)
  ahead = track.direction()

  // A step that's square to the track favors neither end, but its opposite still has to undo it.
  lean = if step.dot(ahead) == 0.0 { step.cross(ahead) } else { step.dot(ahead) }
  layout.allowed(piece + ahead * step.length().copysign(lean))
}
