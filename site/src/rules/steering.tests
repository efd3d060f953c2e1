import ./banquet { Banquet }
import ./verdict

test "the sugar of banquet 5267, which once started right on the middle, starts well away" {
  sugar = Banquet(5267).courses.first_where(course => course.kind == :sugar) else panic("no sugar")
  expect start(sugar.layout).distance(sugar.layout.middle) > 200.0
}

test "every piece starts where it may go, and suggests neither the answer nor the middle" {
  set_time_limit(5m)
  for number in 1..=banquet.last_number {
    for course in Banquet(number).courses {
      judged = verdict.judge(course, start(course.layout))
      expect judged.piece.distance(start(course.layout)) < 1e-9
      expect judged.miss >= 25 and judged.piece.distance(course.layout.middle) >= 50.0
      expect judged.sight != :middling
    }
  }
}
