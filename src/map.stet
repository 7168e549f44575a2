// The map: the glider, and the track that it leaves.
import markup
import vectors { vec2 }
import ./camera { Shot, View, place }
import ./close_up
import ./film { Film }
import ./palette
import ./reading { bearing }
import ./svg { Key, Point }
import ./words

const glider_shape = "M0-9L1.6-3L19-1.8L19 .6L1.3 1.6L.7 9L5 10L5 11.6L-5 11.6L-5 10L-.7 9L-1.3 1.6L-19 .6L-19-1.8L-1.6-3Z"

pub fn draw(film: Film) -> Html {
  whole = camera.overview(film)
  shots = camera.shots(film, whole)
  zooming = track_camera(film, shots, :scale, view => [1.0 / view.scale])
  panning = track_camera(film, shots, :translate, view => [
    -view.center.x.round_to(1),
    -view.center.y.round_to(1),
  ])
  """
    <clipPath id="map"><rect width="{camera.size.x}" height="{camera.size.y}" rx="10"/></clipPath>
    <g clip-path="url(#map)">
    <rect width="{camera.size.x}" height="{camera.size.y}" fill="{palette.panel}"/>
    <g transform="translate({svg.pair(camera.size.scale(0.5))})">
    <g transform="scale({1.0 / whole.scale})">{zooming}
    <g transform="translate({svg.pair(whole.center.scale(-1.0))})">{panning}
    <g fill="none" stroke-linecap="round" stroke-linejoin="round">
    {grid(whole)}
    {trail(film, whole, shots)}
    </g>
    {glider(film, whole, shots)}
    </g></g></g>
    {overview_labels(film, whole)}
    {close_up.draw(film)}
    </g>
    """
}

fn track_camera(
  film: Film,
  shots: [Shot],
  property: svg.Property,
  values: fn(View) -> List<F64>,
) -> Html {
  film.reel.animate(property, shots.map(shot => Key { time: shot.time, values: values(shot.view) }))
}

// The room that a name takes on the map, in pixels.
data Label { at: Point, width: F64 }

// Marks each release, and names each spell of circling that has room, whenever the whole flight is
// in view. A long flight's names would bury its track, so that gets only the numbers of its climbs.
fn overview_labels(film: Film, whole: View) -> Html {
  is_crowded = film.scenes.count(scene => scene.entry.is_circling()) > 8
  var names = List<Html>(), taken = List<Label>(), close = List<(Int, Int)>()
  releases = release_marks(film, whole, edit taken)
  for k, scene in film.scenes {
    if scene.entry.is_circling() or camera.stays_close(film, k) {
      close.push((scene.starts_at, scene.ends_at))
    }

    :stretch(stretch) = scene.entry.content else continue
    if not stretch.kind.is_circling or (is_crowded and stretch.kind is not :climb) { continue }
    (name, width) = if is_crowded {
      ("{scene.entry.number}", 24.0)
    } else {
      (scene.entry.title(), 90.0)
    }

    spot = pixel(film, whole, (scene.entry.from + scene.entry.to) / 2)
    at = [spot - vec2(0.0, 13.0), spot + vec2(0.0, 22.0)].first_where(
      choice => has_room(taken, choice, width)
    ) else continue
    taken.push(Label { at, width })
    names.push(
      "<text transform='translate({svg.pair(at)})' class='small middle halo'>{name}</text>"
    )
  }

  """
    <g>{film.reel.hide(close)}{names}{releases}
    <text x="14" y="456" class="small halo">North is up. Squares are {words.distance(grid_meters(whole))}.</text>
    </g>
    """
}

// The word goes below its ring if it can, which leaves room above for the name of a climb.
const release_offsets = [vec2(0.0, 19.0), vec2(0.0, -11.0), vec2(34.0, 4.0), vec2(-34.0, 4.0)]
const release_width = 50.0

// Unlike a climb, a release is named even if there's no room.
fn release_marks(film: Film, whole: View, edit taken: List<Label>) -> Html {
  var rings = List<Html>(), names = List<Html>()
  for launch in film.flight.launches {
    if launch.is_cut_short { continue }
    spot = pixel(film, whole, launch.release)
    choices = release_offsets.map(offset => spot + offset)
    at = choices.first_where(choice => has_room(taken, choice, release_width)) else choices[0]
    taken.push(Label { at, width: release_width })
    rings.push(
      "<circle transform='translate({svg.pair(spot)})' r='5' fill='none' stroke='{palette.launch}' stroke-width='2'/>"
    )
    names.push(
      "<text transform='translate({svg.pair(at)})' class='small middle halo'>Release</text>"
    )
  }

  "{rings}{names}"
}

// Where a reading is in the view of the whole flight.
fn pixel(film: Film, whole: View, index: Int) -> Point {
  (place(film.flight.track, index) - whole.corner()).scale(1.0 / whole.scale)
}

fn has_room(taken: [Label], at: Point, width: F64) -> Bool {
  taken.all(other => {
    (other.at.x - at.x).abs() > (other.width + width) / 2.0 or (other.at.y - at.y).abs() > 16.0
  })
}

fn grid_meters(whole: View) -> F64 { svg.round_step(whole.scale * 40.0) }

fn grid(whole: View) -> Html {
  step = grid_meters(whole)
  (low, high) = (whole.corner(), whole.corner() + camera.size.scale(whole.scale))
  across =
    svg.multiples(step, low.y, high.y).map(y => svg.polyline([vec2(low.x, y), vec2(high.x, y)]))
  down =
    svg.multiples(step, low.x, high.x).map(x => svg.polyline([vec2(x, low.y), vec2(x, high.y)]))
  "<path d='{(across + down).join("")}' stroke='{palette.grid}' class='thin'/>"
}

// The whole track is there from the start, faintly. Its colors show through a mask, which is one
// long dash that grows behind the glider.
fn trail(film: Film, whole: View, shots: [Shot]) -> Html {
  track = film.flight.track
  frames = film.frames()
  points = frames.map(frame => place(track, frame.index))
  var flown = List<Key>(), length = 0.0
  for k, frame in frames {
    if k > 0 { length += (points[k] - points[k - 1]).length() }
    flown.push(Key { time: frame.time, values: [-length.round()] })
  }

  dash = length.ceil() + 1.0
  for edit key in flown { key.values[0] += dash }
  strokes = film.scenes.flat_map(scene => film.strokes(scene, index => place(track, index)))
  faint = film.scenes.filter(scene => scene.entry.content is not :gap).map(scene => {
    svg.polyline(scene.frames(track).map(frame => place(track, frame.index)))
  })

  gaps =
    film.gaps().map(gap => svg.polyline([place(track, gap.entry.from), place(track, gap.entry.to)]))
  (corner, extent) = (whole.corner(), camera.size.scale(whole.scale))
  """
    <path d="{faint.join("")}" stroke="{palette.unflown}" class="thin"/>
    <g stroke-width="{whole.scale * 2.5}">{track_camera(film, shots, :line_width, view => [view.scale * 2.5 + 1.5])}
    <mask id="flown" maskUnits="userSpaceOnUse" x="{corner.x}" y="{corner.y}" width="{extent.x}" height="{extent.y}">
    <path d="{svg.polyline(points)}" stroke="white" stroke-dasharray="{dash}">{film.reel.animate(:dash_offset, flown)}</path>
    </mask>
    <g mask="url(#flown)">{palette.paint(strokes)}</g>
    </g>
    <path d="{gaps.join("")}" class="gap"/>
    """
}

fn glider(film: Film, whole: View, shots: [Shot]) -> Html {
  track = film.flight.track
  """
    <g transform="translate({svg.pair(place(track, track.readings.size - 1))})">
    {film.follow(index => place(track, index))}{film.hide_in_gaps()}
    <g transform="scale({whole.scale * 0.8})">{track_camera(film, shots, :scale, view => [view.scale * 0.8 + 0.3])}
    <path id="glider" d="{glider_shape}" fill="white" stroke="{palette.background}">{film.reel.animate(:rotate, headings(film))}</path>
    </g></g>
    """
}

// The heading isn't kept within 0 to 360, or the glider would spin back each time it passed north.
fn headings(film: Film) -> List<Key> {
  track = film.flight.track
  var keys = List<Key>(), heading = 0
  for frame in film.frames() {
    at = frame.index
    from = if track.continues_after(at - 1) { min(track.look_back(at, 1000), at - 1) } else { at }
    chord = track.offset(from, track.look_ahead(at, 1000))
    if chord.length() > 5.0 { heading += reading.turn_between(heading, bearing(chord)) }
    keys.push(Key { time: frame.time, values: [F64(heading)] })
  }

  keys
}
