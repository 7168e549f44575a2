// Decides when each stretch and gap is on screen. Times here are milliseconds of the replay.
import ./flight { Flight }
import ./timeline { Entry }
import ./track { Track }

// How many times faster than life each is shown.
const circling_speedup = 24
const straight_speedup = 100

// The whole flight is on screen for a while at each end of the replay.
const opening_ms = 1500
const closing_ms = 7000

const zoom_ms = 1000
const gap_ms = 1500
const standing_ms = 400

// Even a brief scene stays long enough for its heading to be read.
const shortest_scene_ms = 1200

// Readings that would be shown closer together than this are skipped.
const frame_ms = 40.0

// The glider moves from `moves_at` to `stops_at`, and waits for the rest of the scene.
pub data Scene { entry: Entry, starts_at: Int, moves_at: Int, stops_at: Int, ends_at: Int }

// The glider is at the reading `index` at this time.
pub data Frame { time: F64, index: Int }

// Straight flight, launches and landings play at 100 times real speed. Circling plays at 24 times,
// with a second at each end for the camera to zoom.
spec fn is_paced(track: Track, scene: Scene) -> Bool {
  :stretch(stretch) = scene.entry.content else return scene.stops_at > scene.moves_at
  flown_ms = (track.readings.get(scene.entry.to)?.ms else 0)
    - (track.readings.get(scene.entry.from)?.ms else 0)
  shown_ms = scene.stops_at - scene.moves_at
  match stretch.kind {
    :climb | :wasted_circles => shown_ms == flown_ms / 24
      and scene.moves_at - scene.starts_at == 1000
      and scene.ends_at - scene.stops_at >= 1000
    :glide | :straight_climb | :launch | :landing =>
      shown_ms == flown_ms / 100 and scene.ends_at - scene.starts_at == max(shown_ms, 1200)
    :standing => scene.ends_at - scene.starts_at == 1200
  }
}

pub fn scenes(flight: Flight, entries: [Entry]) -> List<Scene> {
  claim every scene in result { is_paced(flight.track, scene) }
  claim result.map(scene => scene.entry) == entries
  claim every k in 1..result.size { result[k].starts_at == result[k - 1].ends_at }
  claim every scene in result { scene.ends_at - scene.starts_at >= 1000 }

  var planned = List<Scene>(), now = opening_ms
  for entry in entries {
    pause = if entry.is_circling() { zoom_ms } else { 0 }
    stops_at = now + pause + moving_ms(flight.track, entry)
    ends_at = max(stops_at + pause, now + shortest_scene_ms)
    planned.push(Scene { entry, starts_at: now, moves_at: now + pause, stops_at, ends_at })
    now = ends_at
  }

  planned
}

fn moving_ms(track: Track, entry: Entry) -> Int {
  :stretch(stretch) = entry.content else return gap_ms
  flown_ms = track.readings[entry.to].ms - track.readings[entry.from].ms
  match stretch.kind {
    :climb | :wasted_circles => flown_ms / circling_speedup
    :glide | :straight_climb | :launch | :landing => flown_ms / straight_speedup
    :standing => min(flown_ms / straight_speedup, standing_ms)
  }
}

pub fn total_ms(planned: [Scene]) -> Int { (planned.last()?.ends_at else opening_ms) + closing_ms }

// When the glider passes one of the scene's readings.
pub fn Scene.time_of(self, track: Track, index: Int) -> F64 {
  if index == @entry.from { return F64(@moves_at) }
  share = track.seconds(@entry.from, index) / track.seconds(@entry.from, @entry.to)
  F64(@moves_at) + F64(@stops_at - @moves_at) * share
}

// The readings that are drawn, which always include the scene's first and last.
pub fn Scene.frames(self, track: Track) -> List<Frame> {
  var frames = List<Frame>()
  for index in @entry.from..=@entry.to {
    time = @time_of(track, index)
    if index < @entry.to and frames.last() is some(shown) and time - shown.time < frame_ms {
      continue
    }

    frames.push(Frame { time, index })
  }

  frames
}
