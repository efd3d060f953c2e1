import ./rules/timeline { Timeline }

pub fn is_reduced() -> Bool { Window.matches_media("(prefers-reduced-motion: reduce)") }

// Someone who has asked for less motion starts at the finished drawing.
pub fn starting_time(timeline: Timeline) -> F64 {
  if is_reduced() { timeline.length() } else { 0.0 }
}
