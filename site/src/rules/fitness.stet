// What it means for a layout to be fit to play on, with the limits that README.md gives. They're
// written out again here on purpose, so that changing one in `Layout.is_sound` breaks a proof.
import math { tau }
import ../geometry/point { Point, apart, heading }
import ../geometry/polygon { Polygon }
import ./complaint { Reading, Wish }
import ./layout { Layout, Seat }

pub spec fn is_fit(layout: Layout) -> Bool {
  is_decent(layout.table)
    and are_spaced(layout.seats)
    and is_answer_clear(layout)
    and is_middle_distinct(layout)
    and are_level(layout.readings(layout.answer))
    and is_answer_sharp(layout)
}

// The table has 9 m², no corner is a sliver or nearly flat, and no edge is a stub.
pub spec fn is_decent(table: Polygon) -> Bool {
  table.area() >= 90_000.0 and every i in 0..table.corners.size {
    28.0 <= table.corner(i).sweep(table.corner(i + 1), table.corner(i - 1)).to_degrees() <= 160.0
      and apart(table.corner(i), table.corner(i + 1)) >= 110.0
  }
}

pub spec fn are_spaced(seats: [Seat]) -> Bool {
  every i, seat in seats {
    every earlier in 0..i { apart(seats[earlier].place, seat.place) >= 150.0 }
  }
}

// The answer is 60 cm inside every edge, or else on a long track and 55 cm from its ends.
pub spec fn is_answer_clear(layout: Layout) -> Bool {
  if layout.track is some(track) {
    apart(track.from, track.to) >= 260.0
      and apart(track.trimmed(55.0).nearest(layout.answer), layout.answer) < 1e-6
  } else {
    every i in 0..layout.table.corners.size { layout.table.edge(i).depth(layout.answer) >= 60.0 }
  }
}

pub spec fn is_middle_distinct(layout: Layout) -> Bool {
  apart(layout.middle, layout.answer) >= 50.0
    and apart(layout.allowed(layout.middle), layout.middle) < 1e-6
}

// No two readings differ by more than a hundred-thousandth of a mark.
pub spec fn are_level(readings: [Reading]) -> Bool {
  every one in readings {
    every other in readings { one - other <= 10 }
  }
}

// Two of the readings differ by three marks or more.
pub spec fn are_uneven(readings: [Reading]) -> Bool {
  any one in readings {
    any other in readings { one - other >= 3_000_000 }
  }
}

// A miss of 10 cm shows, either way along a track, or at every 15° round a free piece.
pub spec fn is_answer_sharp(layout: Layout) -> Bool {
  if layout.track is some(track) {
    shows_a_miss(layout, track.direction()) and shows_a_miss(layout, track.direction() * -1.0)
  } else {
    every i in 0..24 { shows_a_miss(layout, heading(tau * F64(i) / 24.0)) }
  }
}

pub spec fn shows_a_miss(layout: Layout, direction: Point) -> Bool {
  are_uneven(layout.readings(layout.answer + direction * 10.0))
}

// What those limits mean to a player: uneven readings always draw a complaint that she can see.
pub proof fn uneven_readings_give_offense(readings: [Reading], wish: Wish) {
  require are_uneven(readings)

  claim complaint.complaint(readings, wish) is some(objection) and objection.gap >= 3
}
