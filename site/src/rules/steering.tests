import ./banquet { Banquet }
import ./drill
import ./figure { Kind }
import ./verdict

test "the sugar of banquet 5267, which once started right on the middle, starts well away" {
  sugar = Banquet(5267).courses.first_where(course => course.kind == :sugar) else panic("no sugar")
  expect start(sugar.layout).distance(sugar.layout.middle) > 200.0
}

test "the candle's ribbon of banquet 11 isn't close before it has been placed" {
  candle = Banquet(11).courses[6]
  expect verdict.judge(candle, start(candle.layout)).sight == :astray
}

test "every piece starts where it may go, and suggests neither the answer nor the middle" {
  set_time_limit(5m)
  for number in 1..=banquet.last_number {
    for course in Banquet(number).courses {
      judged = verdict.judge(course, start(course.layout))
      expect judged.piece.distance(start(course.layout)) < 1e-9
      expect judged.miss >= 40 and judged.piece.distance(course.layout.middle) >= 50.0
      expect judged.sight == :astray
    }
  }
}

test "a key that's held down can't push a piece past its limits" {
  step = each(Point { x: 8.0 }, Point { x: -8.0 }, Point { y: 8.0 }, Point { y: -8.0 })
  for course in Banquet(1).courses {
    var piece = start(course.layout)
    for _ in 0..120 { piece = nudged(course.layout, piece, step) }
    expect course.layout.allowed(piece).distance(piece) < 1e-9
  }
}

test "left and right go opposite ways on the upright track of banquet 1489" {
  border = Banquet(1489).courses[1].layout
  right = nudged(border, border.middle, Point { x: 8.0 })
  expect right.distance(nudged(border, border.middle, Point { x: -8.0 })).is_near(16.0, 1e-9)
}

test "on every table, each key takes a whole step and its opposite takes it back" {
  set_time_limit(5m)
  keys = [(Point { x: 8.0 }, Point { x: -8.0 }), (Point { y: 8.0 }, Point { y: -8.0 })]
  var layouts = List<Layout>()
  for number in 1..=banquet.last_number {
    layouts.append(Banquet(number).courses.map(course => course.layout))
  }

  for kind in Kind.all {
    layouts.append(drill.series(kind, drill.many).map(table => table.puzzle.layout))
  }

  for layout in layouts {
    for (key, opposite) in keys {
      moved = nudged(layout, layout.answer, key)
      expect moved.distance(layout.answer).is_near(8.0, 1e-9)
      expect (moved - layout.answer).dot(key) >= 0.0
      expect nudged(layout, moved, opposite).distance(layout.answer) < 1e-9
    }
  }
}
