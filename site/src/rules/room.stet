// The room, and the odd tables that are made to fit it.
import math { tau }
import random { Rng }
import ../geometry/point { Point, heading }
import ../geometry/polygon { Polygon }

pub const width = 800.0
pub const height = 720.0
pub const center = Point { x: width / 2.0, y: height / 2.0 }

// At a banquet, this many centimeters of floor are left for the chairs on every side.
pub const banquet_aisle = 82

// The floor that a table leaves, where it comes closest to a wall.
pub fn aisle_round(table: Polygon) -> F64 {
  var least = width
  for corner in table.corners {
    least = min(least, min(min(corner.x, width - corner.x), min(corner.y, height - corner.y)))
  }

  least
}

pub fn between(edit rng: Rng, low: F64, high: F64) -> F64 { low + (high - low) * rng.float() }

// The corners are spaced unevenly round a tilted oval, which makes the table convex.
pub fn odd_table(edit rng: Rng, sides: Int, aisle: Int) -> Polygon {
  require 3 <= sides <= 8

  long_axis = heading(between(edit rng, 0.0, tau))
  short_axis = long_axis.quarter_turn() * between(edit rng, 0.6, 1.0)
  start = between(edit rng, 0.0, tau)
  var corners = List<Point>()
  for i in 0..sides {
    step = heading(start + tau * (F64(i) + between(edit rng, -0.36, 0.36)) / F64(sides))
    corners.push(long_axis * step.x + short_axis * step.y)
  }

  Polygon { corners: fitted(corners, F64(aisle)) }
}

// Makes a shape as large as the aisle allows. Corners land on whole centimeters, so that a change
// in a sine's last digit still lays the same table.
fn fitted(corners: [Point], aisle: F64) -> List<Point> {
  var low = corners[0], high = corners[0]
  for corner in corners {
    low = Point { x: min(low.x, corner.x), y: min(low.y, corner.y) }
    high = Point { x: max(high.x, corner.x), y: max(high.y, corner.y) }
  }

  size = high - low
  scale = min((width - 2.0 * aisle) / size.x, (height - 2.0 * aisle) / size.y)
  corners.map(corner => {
    place = center + (corner - low.toward(high, 0.5)) * scale
    Point { x: place.x.round(), y: place.y.round() }
  })
}
