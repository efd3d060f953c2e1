import ./figure { Kind }
import ./puzzle

fn timeline_of(kind: Kind, seed: Int) -> Timeline {
  Timeline(puzzle.dealt(kind, seed).construction())
}

test "a construction starts blank, ends whole, and takes under twelve seconds" (
  seed: u32,
  kind: Kind,
) {
  timeline = timeline_of(kind, seed)
  expect timeline.cues.all(cue => cue.drawn(0.0) == 0.0 and cue.drawn(timeline.length()) == 1.0)
  expect timeline.instrument(0.0) is none and timeline.instrument(timeline.length()) is none
  expect timeline.length() < 12.0
}

test "ink only comes from the tip of the pencil" (seed: u32, kind: Kind) {
  timeline = timeline_of(kind, seed)
  for cue in timeline.cues {
    time = cue.end - 0.1
    :compass(_, pencil) | :straightedge(_, pencil) = timeline.instrument(time) else panic("no tool")
    expect pencil.distance(cue.stroke.at(cue.drawn(time))) < 1e-9
    expect timeline.stage(time) == cue.stage
  }
}

test "the camera shows every stroke" (seed: u32, kind: Kind) {
  timeline = timeline_of(kind, seed)
  camera = timeline.camera()
  for cue in timeline.cues {
    for step in 0..=100 {
      shown = cue.stroke.at(F64(step) / 100.0) * camera.scale + camera.shift
      expect 0.0 <= shown.x <= room.width and 0.0 <= shown.y <= room.height
    }
  }
}
