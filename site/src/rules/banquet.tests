test "every banquet can be dealt, and every construction reaches its answer" {
  for number in 1..=last_number {
    courses = Banquet(number).courses
    expect courses.map(course => course.kind.name).sorted()
      == Kind.all.map(kind => kind.name).sorted()
    for course in courses {
      expect course.construction().spot.distance(course.layout.answer) < 1e-6
    }
  }
}

// Links that have been shared, and ledgers that have been saved, only hold a banquet's number.
test "a number keeps its tables" {
  answers = Banquet(1).courses.map(course => {
    answer = course.layout.answer
    "{course.kind.name} {answer.x.to_fixed(0)},{answer.y.to_fixed(0)}"
  })

  expect answers == [
    "runner 504,278", "teapot 375,356", "cloth 545,352", "corner 382,303", "sugar 372,342",
    "cake 408,273", "square 620,387", "border 624,434",
  ]
}

test "each day has the next banquet, and the numbers go round in either direction" {
  days = ["2026-12-31", "2027-01-01", "2027-01-02", "2054-05-17", "2054-05-18"]
  numbers = days.map(day => of_the_day(time.Date.parse(day) else panic("that's a date")))
  expect numbers == [9999, 1, 2, 9999, 1]
}
