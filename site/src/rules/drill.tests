import codec
import sha256

// The tables of 200 rehearsals.
pub const many = 1200

fn any_kind() -> Kind { Kind.all[each(0..Kind.all.size)] }

// This doesn't use `outline`, which is what's being tested.
fn corners_of(task: Puzzle) -> Text {
  task.layout.table.corners.map(corner => "{corner.x},{corner.y}").sorted().join(" ")
}

test "no table is from a banquet, or from another rehearsal of any task" {
  set_time_limit(5m)
  var seen = Set<Text>()
  for number in 1..=banquet.last_number {
    for course in Banquet(number).courses { seen.add(corners_of(course)) }
  }

  for kind in Kind.all {
    for drill in series(kind, if kind == :cloth or kind == :corner { 10 * many } else { many }) {
      expect not seen.has(corners_of(drill.puzzle))
      seen.add(corners_of(drill.puzzle))
    }
  }
}

test "a longer series begins with the same tables" {
  kind = any_kind()
  expect series(kind, 60)[..6] == series(kind, 6)
}

test "from where a sliding piece starts, the answer is past the middle about half the time" {
  set_time_limit(2m)
  drills = series(each(Kind.sugar, :corner, :candle, :runner, :border), 3 * many)
  is_past = drills.map(drill => {
    layout = drill.puzzle.layout
    (layout.answer - layout.middle).dot(layout.middle - drill.start) > 0.0
  })

  // That's so of any 200 rehearsals in a row, with their warm-ups or without.
  counted = is_past.chunks(6).list().flat_map(six => six[1..])
  for (tables, size) in [(is_past, 6), (counted, 5)] {
    for first in 0..=400 {
      past = tables[size * first..size * (first + 200)].count(table => table)
      expect 40 * 2 * size <= past <= 60 * 2 * size
    }
  }

  // Nor does one table tell of the next.
  repeats = List.filled_by(many, i => is_past[i] == is_past[i + 1]).count(same => same)
  expect 480 <= repeats <= 720
}

test "every piece starts where it may go, and suggests neither the answer nor the middle" {
  set_time_limit(2m)
  for drill in series(any_kind(), many) {
    judged = verdict.judge(drill.puzzle, drill.start)
    expect judged.piece.distance(drill.start) < 1e-9 and judged.sight == :astray
    expect judged.miss >= 40 and judged.piece.distance(drill.puzzle.layout.middle) >= 50.0
  }
}

test "every construction reaches its answer" {
  set_time_limit(2m)
  for drill in series(any_kind(), many) {
    expect drill.puzzle.construction().spot.distance(drill.puzzle.layout.answer) < 1e-6
  }
}

fn fingerprint(kind: Kind) -> Text {
  var hash = sha256.Sha256()
  for drill in series(kind, many) {
    hash.add(banquet.describe(drill.puzzle) + banquet.written([drill.start]))
  }

  "{banquet.saved_name(kind)} {codec.hex(hash.digest()[..8])}"
}

// If this fails, saved rehearsals have come to mean other tables. Undo the change to the dealing.
test "every task keeps its series" {
  set_time_limit(2m)
  expect Kind.all.map(fingerprint) == [
    "teapot 1637811bf962a1e8", "sugar 3aac4bb1173bffe6", "cloth 33f4d6b9dbb99f9d",
    "cake c40eb75067265d29", "corner 83ca7fa8f8964b1c", "square b3a952ee23ef6b5c",
    "runner 3a654ddeda800669", "border 05c11e91fc5fa1cb",
  ]
}
