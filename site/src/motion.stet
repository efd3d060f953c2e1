import ./rules/timeline { Timeline }

// Someone who has asked for less motion starts at the finished drawing.
pub fn starting_time(timeline: Timeline) -> F64 {
  if Window.matches_media("(prefers-reduced-motion: reduce)") { timeline.length() } else { 0.0 }
}
