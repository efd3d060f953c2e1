// Decides who objects, given what was measured for each guest.

// The finest mark on the measuring instrument is split into this many grains. People are shown
// whole marks, and the grains settle who is worse off when two guests show the same figure.
pub const grains_per_mark = 1_000_000

// One guest's measurement, in grains.
pub type Reading = Int where 0 <= it <= 1_000_000_000_000

// Guests want more of some things, such as cake, and less of others, such as a reach for the tea.
pub type Wish = more | less

// The two guests are positions among the readings, and `gap` is in marks.
pub data Complaint { slighted: Int, favored: Int, gap: Int }

// The figure that people are shown for a reading.
pub fn marks(reading: Reading) -> Int {
  claim 2 * (result * grains_per_mark - reading).abs() <= grains_per_mark

  (reading + grains_per_mark / 2) / grains_per_mark
}

spec fn is_no_better(one: Reading, other: Reading, wish: Wish) -> Bool {
  match wish {
    :more => one <= other
    :less => one >= other
  }
}

// Gives none if every guest shows the same figure. Of guests who tie exactly, the first speaks.
pub fn complaint(readings: [Reading], wish: Wish) -> Complaint? {
  claim (result is none) == every one in readings {
    every other in readings { marks(one) == marks(other) }
  }

  claim if result is some(Complaint { slighted, favored, gap }) {
    0 <= slighted < readings.size
      and 0 <= favored < readings.size
      and every other in readings { is_no_better(readings[slighted], other, wish) }
      and every other in readings { is_no_better(other, readings[favored], wish) }
      and gap == (marks(readings[slighted]) - marks(readings[favored])).abs()
  }

  // In an exact tie, the first guest speaks, and the first of her rivals is named.
  claim if result is some(Complaint { slighted, favored, .. }) {
    not readings[..slighted].has(readings[slighted])
      and not readings[..favored].has(readings[favored])
  }

  // Nobody is ever heard to envy themselves, or to object to a difference of nothing.
  claim if result is some(objection) {
    objection.slighted != objection.favored and objection.gap > 0
  }

  if readings.is_empty() { return none }
  var lowest = 0, highest = 0
  for guest, reading in readings {
    if reading < readings[lowest] { lowest = guest }
    if reading > readings[highest] { highest = guest }
  }

  gap = marks(readings[highest]) - marks(readings[lowest])
  if gap == 0 { return none }
  match wish {
    :more => Complaint { slighted: lowest, favored: highest, gap }
    :less => Complaint { slighted: highest, favored: lowest, gap }
  }
}
