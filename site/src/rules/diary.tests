const here = Placement { x: 300.0, y: 200.5 }
const there = Placement { x: 410.0, y: 90.0 }

test "a table is served once, in its turn, and each task keeps its own" {
  var diary = Diary()
  diary.serve(:cake, 1, 1, there)
  diary.serve(:cake, 2, 0, there)
  diary.serve(:cake, 1, 0, here)
  diary.serve(:cake, 1, 0, there)
  expect diary.served(:cake) == [here] and diary.served(:cloth).is_empty()
  for table in 1..=6 { diary.serve(:cake, 1, table, there) }
  diary.serve(:cake, 1, 0, there)
  expect diary.served(:cake).size == 6 and diary.current(:cake) == 2 and diary.current(:cloth) == 1
}

test "an address opens a finished rehearsal's card, and otherwise the one to play" {
  var diary = Diary()
  for i in 0..14 { diary.serve(:cake, 1 + i / 6, i % 6, here) }
  cards: List<Int?> = [none, -1, 0, 1, 2, 3, 4, Int.max_value()]
  expect cards.map(card => diary.opened(:cake, card)) == [3, 3, 3, 1, 2, 3, 3, 3]
}

test "a diary reads back, and one that was tampered with is refused" {
  var diary = Diary()
  diary.serve(:candle, 1, 0, here)
  saved = `{"tasks":[["square",[{"x":300,"y":200.5}]]]}`
  expect json.try_decode<Diary>(saved) == diary
  expect json.try_decode<Diary>(json.encode(diary)) == diary
  for damaged in ["\{}", saved.replace("300", "900"), saved.replace("square", "soup")] {
    expect json.try_decode<Diary>(damaged) is none
  }

  expect json.encode(diary) == saved
  expect json.try_decode<Diary>(saved.replace("square", "candle")) is none
}
