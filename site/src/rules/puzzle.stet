import random { Rng }
import ../courses/border
import ../courses/cake
import ../courses/cloth
import ../courses/corner
import ../courses/runner
import ../courses/square
import ../courses/sugar
import ../courses/teapot
import ./drafting { Construction }
import ./figure { Kind }
import ./fitness
import ./layout { Layout }

// A task that's fit to be played. Only this file can make one.
pub type Puzzle { pub readonly kind: Kind, pub readonly layout: Layout }
  claim @layout.is_sound()
  claim fitness.is_fit(@layout)
  claim @layout.figure.kind() == @kind
  claim if @kind == :teapot { teapot.has_the_one_fair_answer(@layout) }

// Lays one table after another until one is sound.
pub fn deal(kind: Kind, edit rng: Rng) -> Puzzle {
  claim result.kind == kind

  loop {
    layout = propose(kind, edit rng) else continue
    if layout.is_sound() { return Puzzle { kind, layout } }
  }
}

fn propose(kind: Kind, edit rng: Rng) -> Layout? {
  claim if result is some(layout) { layout.figure.kind() == kind }
  claim if kind == :teapot and result is some(layout) { teapot.has_the_one_fair_answer(layout) }

  match kind {
    :teapot => teapot.propose(edit rng)
    :sugar => sugar.propose(edit rng)
    :cloth => cloth.propose(edit rng)
    :cake => cake.propose(edit rng)
    :corner => corner.propose(edit rng)
    :square => square.propose(edit rng)
    :runner => runner.propose(edit rng)
    :border => border.propose(edit rng)
  }
}

pub fn Puzzle.construction(self) -> Construction {
  match @layout.figure {
    :teapot(chairs) => teapot.construct(chairs)
    :sugar(first, second, rail) => sugar.construct(first, second, rail)
    :cloth(top) => cloth.construct(top)
    :cake(flags) => cake.construct(flags)
    :corner(top) => corner.construct(top)
    :square(candle, edge) => square.construct(candle, edge)
    :runner(pin, edge, far_side) => runner.construct(pin, edge, far_side)
    :border(top) => border.construct(top)
  }
}
