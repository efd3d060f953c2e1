const here = Placement { x: 300.0, y: 200.5 }
const there = Placement { x: 410.0, y: 90.0 }

test "a course is served once, in its turn, and there's no ninth" {
  var ledger = Ledger()
  ledger.serve(7, 1, there)
  ledger.serve(7, 0, here)
  ledger.serve(7, 0, there)
  expect ledger.places(7) == [Point { x: 300.0, y: 200.5 }] and not ledger.is_finished(7)
  for course in 1..=8 { ledger.serve(7, course, there) }
  expect ledger.served(7).size == 8 and ledger.is_finished(7) and ledger.served(8).is_empty()
}

test "a fresh banquet is one that hasn't been begun" {
  var ledger = Ledger()
  ledger.serve(9999, 0, here)
  ledger.serve(1, 0, here)
  expect ledger.unopened(1) == 9998 and ledger.unopened(50) == 50
}

test "a ledger reads back, and one that was tampered with is refused" {
  var ledger = Ledger()
  ledger.serve(7, 0, here)
  saved = json.encode(ledger)
  expect json.try_decode<Ledger>(saved) == ledger
  expect json.try_decode<Ledger>(saved.replace("300", "1e300")) is none
  expect json.try_decode<Ledger>(saved.replace("7", "0")) is none
}
