// A flight that's been paced, with all that the panels need to draw it and keep in step.
import markup
import ./circles { Circle }
import ./flight { Flight }
import ./pace { Frame, Scene }
import ./palette { Stroke }
import ./svg { Key, Point, Reel }
import ./timeline

pub data Film { flight: Flight, scenes: List<Scene>, reel: Reel }

// `seconds` stretches or squeezes the whole replay to that length.
pub fn Film.of(take flight: Flight, seconds: F64? = none) -> Film {
  claim identical(result.flight, old flight)
  claim result.scenes.map(scene => scene.entry) == timeline.entries(old flight)
  claim result.scenes == pace.scenes(old flight, timeline.entries(old flight))

  scenes = pace.scenes(flight, timeline.entries(flight))
  total_ms = pace.total_ms(scenes)
  Film { flight, scenes, reel: Reel { total_ms, seconds: seconds else (F64(total_ms) / 1000.0) } }
}

pub fn Film.frames(self) -> List<Frame> { @scenes.flat_map(scene => scene.frames(@flight.track)) }

pub fn Film.gaps(self) -> List<Scene> { @scenes.filter(scene => scene.entry.content is :gap) }

pub fn Film.circles_in(self, scene: Scene) -> [Circle] {
  if scene.entry.content is :stretch(stretch) { @flight.circles_in(stretch) } else { [] }
}

// The line that a scene flew, where `place` says where each reading is drawn. A gap has no line.
pub fn Film.strokes(self, scene: Scene, place: fn(Int) -> Point) -> List<Stroke> {
  if scene.entry.content is :gap { return [] }
  frames = scene.frames(@flight.track)
  List.filled_by(frames.size - 1, k => {
    (from, to) = (frames[k].index, frames[k + 1].index)
    Stroke { from: place(from), to: place(to), climb_rate: @smooth_rate(from, to) }
  })
}

// Recorders round heights to a meter, which would make the colors flicker from step to step.
pub fn Film.smooth_rate(self, from: Int, to: Int) -> F64 {
  track = @flight.track
  track.climb_rate(track.look_back(from, 2000), max(track.look_ahead(to - 1, 3000), to))
    else panic("a stroke takes time")
}

// Carries the enclosing element along with the glider.
pub fn Film.follow(self, place: fn(Int) -> Point) -> Html {
  @reel.animate(:translate, @frames().map(frame => {
    point = place(frame.index)
    Key { time: frame.time, values: [point.x.round_to(1), point.y.round_to(1)] }
  }))
}

// Hides the enclosing element during the gaps, when nobody knows where the glider was.
pub fn Film.hide_in_gaps(self) -> Html {
  @reel.hide(@gaps().map(scene => (scene.starts_at, scene.ends_at)))
}
