// The chart of altitude against time, with a cursor that keeps up with the glider.
import markup
import vectors { vec2 }
import ./film { Film }
import ./flight { Kind }
import ./pace { Scene }
import ./palette
import ./svg { Point }
import ./words

const size = vec2(1152.0, 180.0)

// The edges of the plot, inside its labels.
const left = 76.0
const right = 1136.0
const top = 26.0
const bottom = 154.0

// The plot runs for `seconds` from `start` seconds into the log, and from `low` to `high` in
// meters.
data Axes { start: F64, seconds: F64, low: F64, high: F64 }

fn Axes.x(self, seconds: F64) -> F64 { left + (right - left) * seconds / @seconds }

fn Axes.y(self, meters: F64) -> F64 { bottom - (bottom - top) * (meters - @low) / (@high - @low) }

fn Axes.place(self, film: Film, index: Int) -> Point {
  track = film.flight.track
  vec2(@x(track.seconds(0, index)), @y(track.readings[index].altitude()))
}

fn axes_for(film: Film) -> Axes {
  track = film.flight.track
  (low, high) = track.altitude_range(0, track.readings.size - 1)
  margin = (high - low) * 0.04 + 10.0
  Axes {
    start: track.time_of(0),
    seconds: max(track.seconds(0, track.readings.size - 1), 1.0),
    low: low - margin,
    high: high + margin,
  }
}

pub fn draw(film: Film) -> Html {
  axes = axes_for(film)
  strokes = film.scenes.flat_map(scene => film.strokes(scene, index => axes.place(film, index)))
  """
    <rect width="{size.x}" height="{size.y}" rx="10" fill="{palette.panel}"/>
    {film.scenes.map(scene => band(film, axes, scene))}
    {grid(axes)}
    <g fill="none" stroke-width="2.5" stroke-linecap="round">{palette.paint(strokes)}</g>
    {cursor(film, axes)}
    """
}

fn grid(axes: Axes) -> Html {
  heights: List<Html> = svg.multiples(
    svg.round_step((axes.high - axes.low) / 5.0),
    axes.low,
    axes.high,
  )
    .map(meters => """
      <g transform="translate({svg.pair(vec2(left, axes.y(meters)))})">
      <path d="M0 0h{right - left}" stroke="{palette.grid}"/>
      <text x="-8" y="4" class="small end">{words.whole(meters).with_commas()} m</text>
      </g>
      """)
  minutes = svg.round_step(max(axes.seconds / 60.0 / 12.0, 1.0))
  step = 60.0 * if minutes > 20.0 { 60.0 * svg.round_step(minutes / 60.0) } else { minutes }
  var ticks = svg.multiples(step, axes.start, axes.start + axes.seconds * 0.985)

  // A short part may hold no whole minute.
  if ticks.is_empty() { ticks.push(axes.start) }
  times: List<Html> = ticks.map(seconds => """
    <text x="{axes.x(seconds - axes.start).round()}" y="{bottom + 17.0}" class="small middle">{words.clock(seconds)}</text>
    """)
  "{heights}{times}"
}

table shade(kind: Kind) -> Str {
  :climb or :straight_climb => palette.glow
  :wasted_circles           => palette.waste
  :launch                   => palette.launch
  :landing                  => palette.landing
  :glide or :standing       => "none"
}

// Shades a stretch or a gap, and says what height it made if there's room.
fn band(film: Film, axes: Axes, scene: Scene) -> Html {
  (from, to) = (axes.place(film, scene.entry.from), axes.place(film, scene.entry.to))
  var color = palette.gap, label = "gap", bridge: Html = ""
  match scene.entry.content {
    :gap => bridge = "<path d='{svg.polyline([from, to])}' class='gap'/>"
    :stretch(stretch) => {
      if stretch.kind is :standing { return "" }
      color = shade(stretch.kind)
      label = words.height_change(film.flight.rise_cm(stretch))
    }
  }

  width = to.x - from.x

  // A gap's caption goes inside the plot, where it can be wider than the gap.
  (room, y) = if scene.entry.content is :gap {
    (10.0, bottom - 6.0)
  } else {
    (F64(label.size) * 7.5, top - 8.0)
  }

  caption: Html = if width < room {
    ""
  } else {
    "<text x='{(from.x + width / 2.0).round()}' y='{y}' class='small middle'>{label}</text>"
  }

  """
    <rect x="{from.x.round_to(1)}" y="{top}" width="{max(width, 1.0).round_to(1)}" height="{bottom - top}" fill="{color}" opacity="0.16"/>
    {bridge}{caption}
    """
}

// It drags a veil that dims what's still to come.
fn cursor(film: Film, axes: Axes) -> Html {
  end = axes.place(film, film.flight.track.readings.size - 1)
  """
    <clipPath id="plot"><rect x="{left - 1.0}" width="{right - left + 3.0}" height="{bottom}"/></clipPath>
    <g clip-path="url(#plot)"><g transform="translate({end.x} 0)">
    {film.follow(index => vec2(axes.place(film, index).x, 0.0))}
    <rect width="{size.x}" height="{bottom}" fill="{palette.panel}" opacity="0.65"/>
    <path d="M0 {top}V{bottom}" stroke="{palette.faint}"/>
    </g></g>
    <circle r="4.5" fill="white" transform="translate({svg.pair(end)})">
    {film.follow(index => axes.place(film, index))}{film.hide_in_gaps()}
    </circle>
    """
}
