import random { Rng }
import ../courses/border
import ../courses/cake
import ../courses/candle
import ../courses/cloth
import ../courses/corner
import ../courses/runner
import ../courses/sugar
import ../courses/teapot
import ./drafting { Construction }
import ./figure { Kind }
import ./fitness
import ./layout { Layout }
import ./room

// A task that's fit to be played. Only this file can make one.
pub type Puzzle { pub readonly kind: Kind, pub readonly layout: Layout }
  claim @layout.is_sound()
  claim fitness.is_fit(@layout)
  claim @layout.figure.kind() == @kind
  claim if @kind == :teapot { teapot.has_the_one_fair_answer(@layout) }

// Lays one table after another until one is sound.
pub fn deal(kind: Kind, edit rng: Rng, aisle: Int = room.banquet_aisle) -> Puzzle {
  claim result.kind == kind
  claim room.aisle_round(result.layout.table) == F64(aisle)

  loop {
    layout = propose(kind, edit rng, aisle) else continue
    if room.aisle_round(layout.table) != F64(aisle) { panic("a table is made to fit its aisle") }
    if layout.is_sound() { return Puzzle { kind, layout } }
  }
}

fn propose(kind: Kind, edit rng: Rng, aisle: Int) -> Layout? {
  claim if result is some(layout) { layout.figure.kind() == kind }
  claim if kind == :teapot and result is some(layout) { teapot.has_the_one_fair_answer(layout) }

  match kind {
    :teapot => teapot.propose(edit rng, aisle)
    :sugar => sugar.propose(edit rng, aisle)
    :cloth => cloth.propose(edit rng, aisle)
    :cake => cake.propose(edit rng, aisle)
    :corner => corner.propose(edit rng, aisle)
    :candle => candle.propose(edit rng, aisle)
    :runner => runner.propose(edit rng, aisle)
    :border => border.propose(edit rng, aisle)
  }
}

pub fn Puzzle.construction(self) -> Construction {
  match @layout.figure {
    :teapot(chairs) => teapot.construct(chairs)
    :sugar(first, second, rail) => sugar.construct(first, second, rail)
    :cloth(top) => cloth.construct(top)
    :cake(flags) => cake.construct(flags)
    :corner(top) => corner.construct(top)
    :candle(stick, edge) => candle.construct(stick, edge)
    :runner(pin, edge, far_side) => runner.construct(pin, edge, far_side)
    :border(top) => border.construct(top)
  }
}
