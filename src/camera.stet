// Decides what the map shows. The map's units are meters.
import vectors { vec2 }
import ./circles { Wind }
import ./film { Film }
import ./lift
import ./pace { Scene }
import ./reading { Vector }
import ./svg { Point }
import ./track { Track }

// The map's size in the picture.
pub const size = vec2(780.0, 470.0)

// `scale` is in meters to a pixel.
pub data View { center: Point, scale: F64 }

// North is up.
pub fn on_map(vector: Vector) -> Point { vec2(vector.x, -vector.y) }

// Where a reading is on the map, to the meter.
pub fn place(track: Track, index: Int) -> Point {
  on_map(track.offset(track.readings.size / 2, index)).map(meters => meters.round())
}

pub fn View.corner(self) -> Point { @center - size.scale(@scale / 2.0) }

const least_enlargement = 2.0

// The whole flight, with a margin, from far enough away that every close-up enlarges it.
pub fn overview(film: Film) -> View {
  track = film.flight.track
  var low = place(track, 0), high = low
  for index in 0..track.readings.size {
    low = low.min(place(track, index))
    high = high.max(place(track, index))
  }

  fit = (high - low).over(size - vec2(110.0, 110.0))
  var scale = max(fit.max_abs_component(), 2.0)
  for scene in film.scenes {
    if scene.entry.is_circling() {
      scale = max(scale, close_scale(film, scene) * least_enlargement)
    }
  }

  View { center: low.mix(high, 0.5), scale }
}

// In a close-up, the pilot's circle has this radius in pixels.
pub const circle_pixels = 105.0

// The glider gets no farther than this from the middle of a close-up.
const leash_pixels = 190.0

const zoom_steps = 16

// If circling resumes within this many meters after a gap, the camera stays close.
const same_thermal_meters = 2000.0

// The camera moves evenly from each shot to the next.
pub data Shot { time: F64, view: View }

pub fn shots(film: Film, whole: View) -> List<Shot> {
  var planned: List<Shot> = [Shot { time: 0.0, view: whole }]
  for k, scene in film.scenes {
    if not scene.entry.is_circling() { continue }
    close = close_up(film, scene)
    (first, last) = (close[0], close[close.size - 1])
    if not stays_close(film, k - 1) {
      planned.append(zoom(Shot { time: F64(scene.starts_at), view: whole }, first))
    }

    planned.extend(close)
    if not stays_close(film, k + 1) {
      planned.append(zoom(last, Shot { time: F64(scene.ends_at), view: whole }))
    }
  }

  planned
}

// Whether scene `k` is a gap in the middle of one spell of circling.
pub fn stays_close(film: Film, k: Int) -> Bool {
  if not 0 < k < film.scenes.size - 1 { return false }
  entry = film.scenes[k].entry
  entry.content is :gap
    and film.scenes[k - 1].entry.is_circling()
    and film.scenes[k + 1].entry.is_circling()
    and film.flight.track.offset(entry.from, entry.to).length() < same_thermal_meters
}

pub fn close_scale(film: Film, scene: Scene) -> F64 {
  lift.radius(lift.steps_around_all(film.flight.track, film.circles_in(scene))) / circle_pixels
}

// The camera drifts with the center of the circles, so they stay put and the ground slides by. If
// the glider strays from them, it pulls the camera along.
fn close_up(film: Film, scene: Scene) -> List<Shot> {
  drifting = circle_centers(film, scene)
  scene.frames(film.flight.track).map(frame => {
    view = view_at(drifting, frame.time)
    away = place(film.flight.track, frame.index) - view.center
    pull = max(away.length() - leash_pixels * view.scale, 0.0)
    center = view.center + away.normalize_or_zero().scale(pull)
    Shot { time: frame.time, view: View { ..view, center } }
  })
}

fn circle_centers(film: Film, scene: Scene) -> List<Shot> {
  (track, flown) = (film.flight.track, film.circles_in(scene))
  wind = Wind.of(flown) else panic("circling has a circle")
  scale = close_scale(film, scene)
  var held = flown.map(circle => (circle, circle.first))
  held.insert(0, (flown[0], scene.entry.from))
  held.push((flown[flown.size - 1], scene.entry.to))
  held.map(((circle, index)) => {
    to_center = wind.velocity.scale(track.seconds(circle.first, index))
      - lift.steps_around(track, circle)[0].from
    center = place(track, circle.first) + on_map(to_center)
    Shot { time: scene.time_of(track, index), view: View { center, scale } }
  })
}

// What's shown at a time that isn't before the first shot.
fn view_at(planned: [Shot], time: F64) -> View {
  next = planned.partition_point(shot => shot.time <= time)
  before = planned[next - 1]
  after = planned.get(next) else return before.view
  share = (time - before.time) / (after.time - before.time)
  View {
    center: before.view.center.mix(after.view.center, share),
    scale: before.view.scale + (after.view.scale - before.view.scale) * share,
  }
}

// The scale changes by equal ratios, and the center keeps pace with it, so that the close-up's
// subject never leaves the map.
fn zoom(from: Shot, to: Shot) -> List<Shot> {
  List.filled_by(zoom_steps + 1, step => {
    share = F64(step) / F64(zoom_steps)
    eased = share * share * (3.0 - 2.0 * share)
    scale = from.view.scale * (to.view.scale / from.view.scale).pow(eased)
    change = to.view.scale - from.view.scale
    moved = if change.abs() < 0.01 { eased } else { (scale - from.view.scale) / change }
    Shot {
      time: from.time + (to.time - from.time) * share,
      view: View { center: from.view.center.mix(to.view.center, moved), scale },
    }
  })
}
