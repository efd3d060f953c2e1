// What's saved of rehearsals: where each piece was put. It's saved apart from the ledger, so that
// neither can harm the other.
import json { Json }
import ./figure { Kind }
import ./placement { Placement, continued, is_continued }

// A rehearsal's tables, with its warm-up.
pub const table_count = 6

// A task's rehearsals are numbered from 1.
pub type Ordinal = Int where it >= 1

// A task's placements follow its series of tables, so every six of them are one rehearsal.
pub type Diary { pub readonly tasks: Map<Kind, List<Placement>> }
  claim every method { keeps_placements(old self, self) }

pub Diary is Json

// Nothing that was served is ever changed or lost, for any task.
spec fn keeps_placements(before: Diary, after: Diary) -> Bool {
  every kind: Kind {
    every i, earlier in before.served(kind) {
      i < after.served(kind).size and identical(after.served(kind)[i], earlier)
    }
  }
}

pub fn Diary.new() -> Diary { Diary { tasks: Map() } }

pub fn Diary.served(self, kind: Kind) -> List<Placement> { @tasks.get(kind) else [] }

// The rehearsal that's unfinished, or else a new one.
pub fn Diary.current(self, kind: Kind) -> Ordinal {
  claim 6 * (result - 1) <= @served(kind).size < 6 * result

  @served(kind).size / table_count + 1
}

// The rehearsal that an address leads to. `card` only counts if that rehearsal has been finished.
pub fn Diary.opened(self, kind: Kind, card: Int?) -> Ordinal {
  claim if card is some(number) and number >= 1 and 6 * number <= @served(kind).size {
    result == number
  } else {
    result == @current(kind)
  }

  if card is some(number) and 1 <= number < @current(kind) { number } else { @current(kind) }
}

// Only the next table can be served. One that's been served already, perhaps in another tab, keeps
// its first placement. Table 0 is the warm-up.
pub fn Diary.serve(edit self, kind: Kind, number: Ordinal, table: Int, placement: Placement) {
  spec before = old @served(kind)
  claim if 0 <= table < 6 and 6 * (number - 1) + table == before.size {
    identical(@served(kind), before + [placement])
  } else {
    identical(self, old self)
  }

  claim every other: Kind {
    other == kind or identical(@served(other), old @served(other))
  }

  served = @served(kind)
  if number != @current(kind) or table != served.size % table_count { return }
  @tasks[kind] = served + [placement]
}

// This diary, which is the saved one, with all that a tab couldn't save.
pub fn Diary.joined(self, unsaved: Diary) -> Diary {
  claim every kind: Kind {
    is_continued(@served(kind), unsaved.served(kind), result.served(kind))
  }

  claim keeps_placements(self, result)

  var tasks = @tasks
  for kind, served in unsaved.tasks { tasks[kind] = continued(@served(kind), served) }
  Diary { tasks }
}
