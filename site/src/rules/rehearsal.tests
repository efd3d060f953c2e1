import ../geometry/point { Point }
import ./layout { Layout }

// A place that's this many centimeters from the answer, straight toward the simple middle.
pub fn missed_by(layout: Layout, miss: Int) -> Point {
  layout.answer + (layout.middle - layout.answer).unit() * F64(miss)
}

// Begins the task's next rehearsal, and misses by these distances, of which the first is the
// warm-up's.
pub fn play(edit kept: Diary, kind: Kind, misses: [Int]) {
  next = Rehearsal(kind, kept.current(kind))
  for table, miss in misses {
    place = missed_by(next.tables()[table].puzzle.layout, miss)
    kept.serve(kind, next.number, table, Placement { x: place.x, y: place.y })
  }
}

test "the warm-up is judged, but only the five after it count" {
  var kept = Diary()
  expect counted(Rehearsal(:teapot, 1).verdicts(kept)).is_empty()
  play(edit kept, :teapot, [40, 0, 5, 10, 25, 50])
  verdicts = Rehearsal(:teapot, 1).verdicts(kept)
  expect verdicts[0].miss == 40
  expect counted(verdicts).map(judged => judged.points) == [100, 96, 86, 50, 20]
  expect Rehearsal(:teapot, 1).averages(kept) == [70]
}

type Miss = Int where 0 <= it <= 50
type Played = List<(Bool, [Miss; 6])> where it.size <= 5

test "the averages are of one task's finished rehearsals, up to the one that's shown" (
  played: Played,
) {
  var kept = Diary(), expected = List<Int>()
  for (is_cake, misses) in played {
    play(edit kept, if is_cake { :cake } else { :sugar }, misses.map(miss => Int(miss)))
    points = misses[1..].map(miss => (62_500.0 / F64(625 + miss * miss)).round())
    if is_cake {
      expected.push((points.sum() / 5.0).round().to_int() else panic("it's small"))
    }
  }

  play(edit kept, :cake, [0, 0, 0, 0, 0])
  for number in 1..=expected.size + 2 {
    expect Rehearsal(:cake, number).averages(kept) == expected[..min(number, expected.size)]
  }
}

test is_new_best {
  []           => false
  [100]        => false
  [70, 71]     => true
  [70, 70]     => false
  [80, 60, 70] => false
  [90, 10, 10, 10, 10, 10, 10, 10, 10, 10, 80] => false
}

expect history([1, 2, 3, 4, 5, 6, 7, 8, 9, 10, 11, 12]) == [3, 4, 5, 6, 7, 8, 9, 10, 11, 12]
