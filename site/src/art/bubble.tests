import ../rules/figure { Kind }
import ../rules/puzzle

test "a bubble is in the room, and hides nobody's face" (seed: u32, kind: Kind) {
  layout = puzzle.dealt(kind, seed).layout
  for speaker in 0..layout.seats.size {
    spot = place(layout, speaker)
    expect fits(spot) and not layout.seats.any(seat => covers(spot, head_of(seat)))
  }
}
