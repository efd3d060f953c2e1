import ../geometry/point { Point }
import ../testing/games { play, pulled }
import ./puzzle

expect habits(recorded_verdicts(Ledger())).is_empty()

test "habits are averaged over the finished banquets, and leave out one that's half played" {
  var book = Ledger()
  for (number, pull) in [(5, 0.0), (6, 1.0), (7, 1.0)] {
    play(edit book, number, pulled(number, pull))
  }

  play(edit book, 8, pulled(8, 0.0)[..7])

  found = habits(recorded_verdicts(book))
  expect found.map(row => row.kind) == Kind.all.map(kind => kind)
  for row in found {
    expect (row.tries, row.times_keen, row.times_middling) == (3, 1, 2) and row.pull_percent == 67
  }
}

type Lean = Int where 0 <= it <= 10
data Played { tenths_to_middle: Lean, is_finished: Bool, is_forgotten: Bool }

test "the habits are as if the forgotten banquets had never been played" (banquets: [Played; 4]) {
  var book = Ledger(), never_played = Ledger()
  for i, played in banquets {
    (pull, courses) = (F64(played.tenths_to_middle) / 10.0, if played.is_finished { 8 } else { 7 })
    places = pulled(i + 1, pull)[..courses]
    play(edit book, i + 1, places)
    if played.is_forgotten { book.forget(i + 1) } else { play(edit never_played, i + 1, places) }
  }

  expect habits(recorded_verdicts(book)) == habits(recorded_verdicts(never_played))
}

test "a guess that overshoots pulls no harder than the middle itself" {
  var book = Ledger()
  play(edit book, 1, pulled(1, 1.4))
  expect habits(recorded_verdicts(book)).all(row => row.pull_percent == 100)
}

test "nor does one that's as far away from the middle" {
  var book = Ledger()
  play(edit book, 1, pulled(1, -1.4))
  expect habit(:teapot, recorded_verdicts(book))?.pull_percent == -100
}

// The average is limited too, so only a mix of guesses shows that each one is.
test "one poor guess doesn't outweigh a careful one" {
  (pull, percent) = each((1.4, 50), (-1.4, -50))
  var book = Ledger()
  play(edit book, 1, pulled(1, pull))
  play(edit book, 2, pulled(2, 0.0))
  expect habit(:teapot, recorded_verdicts(book))?.pull_percent == percent
}

test "an average is rounded to the nearest point" {
  teapot = Banquet(1).courses[1]
  perfect = verdict.judge(teapot, teapot.layout.answer)
  half = verdict.judge(teapot, teapot.layout.answer + Point { x: 25.0 })
  expect habit(:teapot, [perfect, perfect, half])?.average_points == 83
  expect habit(:teapot, [perfect, half, half])?.average_points == 67
}

type Across = Int where -200 <= it <= 200

// The pull by the law of cosines, or none for a try that says nothing about the middle.
fn telling_pull(answer: Point, middle: Point, judged: Verdict) -> F64? {
  (miss, apart) = (judged.piece.distance(answer), middle.distance(answer))
  if judged.sight == :astray and miss.round() > 1.5 * apart.round() { return none }
  beyond = judged.piece.distance(middle)
  ((miss * miss + apart * apart - beyond * beyond) / (2.0 * apart * apart)).clamp(-1.0, 1.0)
}

test "wherever the pieces go, the pull is the average of the tries that aren't wild" (
  seed: u32,
  kind: Kind,
  steps: [(Across, Across); 3],
) {
  task = puzzle.dealt(kind, seed)
  (answer, middle) = (task.layout.answer, task.layout.middle)
  tries = steps.map(((x, y)) => verdict.judge(task, answer + Point { x: F64(x), y: F64(y) }))
  pulls = tries.filter_map(judged => telling_pull(answer, middle, judged))
  found = habit(kind, tries) else panic("there are three tries")
  average = if pulls.is_empty() {
    none
  } else {
    (100.0 * pulls.sum() / F64(pulls.size)).round().to_int()
  }

  expect found.tries == 3 and found.pull_percent == average
}
