// The picture's colors. A line's color always tells its climb rate.
import markup
import ./svg { Point }

pub const background = "#0e1622"
pub const panel = "#172334"
pub const grid = "#22324a"
pub const unflown = "#3b4c66"
pub const faint = "#93a4bc"
pub const glow = "#ff7a3c"
pub const waste = "#4d8dff"
pub const launch = "#5fe07a"
pub const landing = "#eef3f9"
pub const wind = "#8fe8c4"
pub const gap = "#b79cff"

// From heavy sink to strong lift, in meters a second.
const ramp: List<(F64, [F64; 3])> = [
  (-3.0, [56.0, 98.0, 255.0]),
  (-1.0, [92.0, 190.0, 230.0]),
  (0.0, [205.0, 222.0, 222.0]),
  (1.0, [255.0, 232.0, 110.0]),
  (2.0, [255.0, 165.0, 48.0]),
  (3.0, [255.0, 80.0, 56.0]),
  (4.0, [255.0, 64.0, 160.0]),
]

// Rates are rounded to a quarter, so that a long line needs only a few colors.
pub fn of_rate(climb_rate: F64) -> Text {
  rate = (climb_rate.clamp(-3.0, 4.0) * 4.0).round() / 4.0
  upper = max(ramp.partition_point(stop => stop.0 < rate), 1)
  ((low, from), (high, to)) = (ramp[upper - 1], ramp[upper])
  var color = "#"
  for channel in 0..3 {
    level = from[channel] + (to[channel] - from[channel]) * (rate - low) / (high - low)
    color.add(level.round().to_int_clamped(0, 255).hex(2))
  }

  color
}

pub data Stroke { from: Point, to: Point, climb_rate: F64 }

// Draws strokes as one path for each color, with the strongest lift on top.
pub fn paint(strokes: [Stroke]) -> Html {
  var paths = Map<Text, Text>()
  for stroke in strokes.sorted_by(each_one => each_one.climb_rate) {
    paths.get_or_insert(of_rate(stroke.climb_rate), "").add(svg.polyline([stroke.from, stroke.to]))
  }

  Html.join(paths.map((color, path) => "<path stroke='{color}' d='{path}'/>"))
}

expect of_rate(-50.0) == "#3862ff" and of_rate(2.1) == "#ffa530" and of_rate(50.0) == "#ff40a0"
