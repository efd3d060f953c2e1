// The kinds of task, and the points and lines that each one gives the player.
import ../geometry/triangle { Triangle }
import ./complaint { Wish }

pub table Kind | wish: Wish {
  teapot       | :less
}

pub type Figure = | teapot(chairs: Triangle)

pub fn Figure.kind(self) -> Kind {
  match self {
    :teapot(_) => :teapot
  }
}
