// The kinds of task, and the points and lines that each one gives the player.
import ../geometry/point { Point }
import ../geometry/segment { Segment }
import ../geometry/triangle { Triangle }
import ./complaint { Wish }

pub table Kind | wish: Wish {
  teapot       | :less
  sugar        | :less
  cloth        | :less
  cake         | :more
}

pub type Figure =
  | teapot(chairs: Triangle)
  | sugar(first_chair: Point, second_chair: Point, rail: Segment)
  | cloth(top: Triangle)
  | cake(flags: Triangle)

pub fn Figure.kind(self) -> Kind {
  match self {
    :teapot(_) => :teapot
    :sugar(_, _, _) => :sugar
    :cloth(_) => :cloth
    :cake(_) => :cake
  }
}
