// Turns distances into points, and into an opinion of the player's eye. One scale serves every
// task.

pub const full_marks = 100

// A miss of this many centimeters earns half marks.
const half_marks_miss = 25
pub const keen_miss = 12
const close_miss = 30

// No two places in the room are further apart than this.
pub type Centimeters = Int where 0 <= it <= 2000
pub type Points = Int where 0 <= it <= full_marks

pub fn points(miss: Centimeters) -> Points {
  claim (result == full_marks) == (miss <= 1)

  scale = half_marks_miss * half_marks_miss
  divisor = scale + miss * miss
  (full_marks * scale + divisor / 2) / divisor
}

pub proof fn a_closer_guess_never_scores_less(closer: Centimeters, further: Centimeters) {
  claim if closer <= further { points(closer) >= points(further) }
}

// `middling` means that the player took the simple middle for the answer.
pub type Sight = keen | close | middling | astray

// `to_middle` is from the piece to the simple middle, and `apart` is from there to the answer.
pub fn sight(miss: Centimeters, to_middle: Centimeters, apart: Centimeters) -> Sight {
  claim (result == :keen) == (miss <= 12)
  claim (result == :middling) == (miss > 12 and to_middle < miss and to_middle <= apart / 2)
  claim (result == :close) == (12 < miss <= 30 and result != :middling)

  if miss <= keen_miss { return :keen }
  if to_middle < miss and 2 * to_middle <= apart { return :middling }
  if miss <= close_miss { :close } else { :astray }
}

// A wild try is too far out, in any direction, to say whether the middle pulled it.
pub fn is_wild(sight: Sight, miss: Centimeters, apart: Centimeters) -> Bool {
  sight == :astray and 2 * miss > 3 * apart
}
