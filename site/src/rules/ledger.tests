const here = Placement { x: 300.0, y: 200.5 }
const there = Placement { x: 410.0, y: 90.0 }

test "a course is served once, in its turn, and there's no ninth" {
  var ledger = Ledger()
  ledger.serve(7, 1, there)
  ledger.serve(7, 0, here)
  ledger.serve(7, 0, there)
  expect ledger.places(7) == [Point { x: 300.0, y: 200.5 }] and not ledger.is_finished(7)
  for course in 1..=8 { ledger.serve(7, course, there) }
  expect ledger.served(7).size == 8 and ledger.is_finished(7) and ledger.served(8).is_empty()
}

test "a fresh banquet is one that hasn't been begun" {
  var ledger = Ledger()
  ledger.serve(9999, 0, here)
  ledger.serve(1, 0, here)
  expect ledger.unopened(1) == 9998 and ledger.unopened(50) == 50
}

test "a ledger reads back, and one that was tampered with is refused" {
  var ledger = Ledger()
  ledger.serve(7, 0, here)
  saved = json.encode(ledger)
  expect json.try_decode<Ledger>(saved) == ledger
  expect json.try_decode<Ledger>(saved.replace("300", "1e300")) is none
  expect json.try_decode<Ledger>(saved.replace("7", "0")) is none
}

fn finish(edit ledger: Ledger, number: Number) {
  for course in 0..8 { ledger.serve(number, course, here) }
}

test "only a finished banquet can be forgotten" {
  var ledger = Ledger()
  for course in 0..7 { ledger.serve(7, course, here) }
  for number in [7, 8] { ledger.forget(number) }
  ledger.serve(7, 7, here)
  finish(edit ledger, 8)
  expect ledger.recorded() == [7, 8]
  ledger.forget(7)
  expect ledger.recorded() == [8]
}

test "a forgotten banquet can't be played again, and isn't offered as a fresh one" {
  var ledger = Ledger()
  finish(edit ledger, 7)
  ledger.forget(7)
  before = copy ledger
  for course in 0..8 { ledger.serve(7, course, there) }
  expect ledger == before and ledger.recorded().is_empty() and ledger.unopened(7) == 6
}

test "what's forgotten reads back, and a ledger from before forgetting has nothing forgotten" {
  courses = List.filled(8, `{"x":300,"y":200.5}`).join(",")
  var ledger = json.decode<Ledger>(`{"sittings":[[7,[` + courses + "]]]}")
  expect ledger.recorded() == [7] and ledger.served(7) == List.filled(8, here)
  ledger.forget(7)
  expect json.decode<Ledger>(json.encode(ledger)).is_forgotten(7)
}
