// What the player's eye does over many banquets. One guess may be luck, but a lean that lasts
// isn't.
import ./banquet { Banquet }
import ./figure { Kind }
import ./ledger { Ledger }
import ./verdict { Verdict }

pub data Habit {
  kind: Kind,
  tries: Int,
  average_points: Int,
  times_keen: Int,
  times_middling: Int,
  // How much of the way to the simple middle the piece goes on average, from -100 to 100. It's
  // none if every try was wild.
  pull_percent: Int?,
}

pub fn recorded_verdicts(book: Ledger) -> List<Verdict> {
  claim result.size == 8 * book.recorded().size

  book.recorded().flat_map(number => Banquet(number).verdicts(book.places(number)))
}

pub fn habits(verdicts: [Verdict]) -> List<Habit> {
  Kind.all.filter_map(kind => habit(kind, verdicts))
}

pub fn habit(kind: Kind, verdicts: [Verdict]) -> Habit? {
  claim (result is none) == every judged in verdicts { judged.kind != kind }
  claim if result is some(found) {
    found.kind == kind
      and found.tries == verdicts.count(judged => judged.kind == kind)
      and found.times_keen
        == verdicts.count(judged => judged.kind == kind and judged.sight == :keen)
      and found.times_middling
        == verdicts.count(judged => judged.kind == kind and judged.sight == :middling)
  }

  claim if result is some(found) {
    (found.pull_percent is none)
      == every judged in verdicts { judged.kind != kind or judged.is_wild }
  }

  tries = verdicts.filter(judged => judged.kind == kind)
  if tries.is_empty() { return none }
  Habit {
    kind,
    tries: tries.size,
    average_points: (2 * banquet.total(tries) + tries.size) / (2 * tries.size),
    times_keen: tries.count(judged => judged.sight == :keen),
    times_middling: tries.count(judged => judged.sight == :middling),
    pull_percent: average_pull(telling(tries)),
  }
}

// The tries that count in the pull.
fn telling(tries: [Verdict]) -> List<Verdict> {
  claim result.size == tries.count(judged => not judged.is_wild)
  claim every judged in result { not judged.is_wild }

  // A try that's taken for the middle is never left out.
  claim result.count(judged => judged.sight == :middling)
    == tries.count(judged => judged.sight == :middling)

  tries.filter(judged => not judged.is_wild)
}

fn average_pull(tries: [Verdict]) -> Int? {
  if tries.is_empty() { return none }

  // Each pull is limited, so that one poor guess can't outweigh several careful ones.
  pull = tries.sum(judged => judged.pull.clamp(-1.0, 1.0)) / F64(tries.size)
  (100.0 * pull).round().to_int_clamped(-100, 100)
}
