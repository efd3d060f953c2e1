// The kinds of task, and the points and lines that each one gives the player.
import json { Json }
import ../geometry/point { Point }
import ../geometry/polygon { Polygon }
import ../geometry/segment { Segment }
import ../geometry/triangle { Triangle }
import ./complaint { Wish }

// `word` names the task in an address.
pub table Kind | wish: Wish | word: Str {
  teapot       | :less      | "teapot"
  sugar        | :less      | "sugar"
  cloth        | :less      | "cloth"
  cake         | :more      | "cake"
  corner       | :more      | "corner"
  square       | :more      | "candle"
  runner       | :more      | "runner"
  border       | :more      | "border"
}

pub Kind is Json

pub type Figure =
  | teapot(chairs: Triangle)
  | sugar(first_chair: Point, second_chair: Point, rail: Segment)
  | cloth(top: Triangle)
  | cake(flags: Triangle)
  // The ribbon starts at the triangle's first corner.
  | corner(top: Triangle)
  | square(candle: Point, edge: Segment)
  | runner(pin: Point, edge: Segment, far_side: Segment)
  // The border starts at the first of the table's four corners.
  | border(top: Polygon)

pub fn Figure.kind(self) -> Kind {
  match self {
    :teapot(_) => :teapot
    :sugar(_, _, _) => :sugar
    :cloth(_) => :cloth
    :cake(_) => :cake
    :corner(_) => :corner
    :square(_, _) => :square
    :runner(_, _, _) => :runner
    :border(_) => :border
  }
}
