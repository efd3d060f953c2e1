// The kinds of task, and the points and lines that each one gives the player.
import json { Json }
import ../geometry/point { Point }
import ../geometry/polygon { Polygon }
import ../geometry/segment { Segment }
import ../geometry/triangle { Triangle }
import ./complaint { Wish }

// A kind's name is the task's name in an address. Don't reorder these or add one, since their order
// decides the tables of every banquet and rehearsal, and so what each link and saved game means.
pub table Kind | wish: Wish {
  teapot       | :less
  sugar        | :less
  cloth        | :less
  cake         | :more
  corner       | :more
  candle       | :more
  runner       | :more
  border       | :more
}

// Saved rehearsals hold these names, and have always called the Candle "square".
pub Kind is Json { candle as "square" }

pub type Figure =
  | teapot(chairs: Triangle)
  | sugar(first_chair: Point, second_chair: Point, rail: Segment)
  | cloth(top: Triangle)
  | cake(flags: Triangle)
  // The ribbon starts at the triangle's first corner.
  | corner(top: Triangle)
  | candle(stick: Point, edge: Segment)
  | runner(pin: Point, edge: Segment, far_side: Segment)
  // The border starts at the first of the table's four corners.
  | border(top: Polygon)

pub fn Figure.kind(self) -> Kind {
  match self {
    :teapot(_) => :teapot
    :sugar(_, _, _) => :sugar
    :cloth(_) => :cloth
    :cake(_) => :cake
    :corner(_) => :corner
    :candle(_, _) => :candle
    :runner(_, _, _) => :runner
    :border(_) => :border
  }
}
