import ./pilot { Pilot }

// Four minutes of gliding, four of climbing, a long gap, and another glide.
fn sample(log_every_ms: Int = 1000) -> Flight {
  var pilot = Pilot { log_every_ms }
  pilot.fly(240)
  pilot.fly(240, turn: 15.0, climb: 2.0)
  pilot.fly_unlogged(3000, climb: 0.0)
  pilot.fly(240)
  pilot.flight()
}

test "the replay hurries through a glide, lingers on a climb, and pauses at a gap" {
  flown = sample()
  [glide, climb, gap, _] = scenes(flown, timeline.entries(flown)) else panic("there are four")
  expect (glide.ends_at - glide.starts_at) * 4 < climb.stops_at - climb.moves_at
  expect climb.moves_at > climb.starts_at and climb.ends_at > climb.stops_at
  expect gap.ends_at - gap.starts_at == 1500
}

test "frames run from a scene's first reading to its last, and a fast log adds few" {
  flown = sample(each(100, 1000, 4000))
  for scene in scenes(flown, timeline.entries(flown)) {
    frames = scene.frames(flown.track)
    expect frames.first() == Frame { time: F64(scene.moves_at), index: scene.entry.from }
    expect frames.last() == Frame { time: F64(scene.stops_at), index: scene.entry.to }
    expect frames.map(frame => frame.time).is_sorted() and frames.size <= 242
  }
}
