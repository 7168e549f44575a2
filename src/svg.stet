// The pieces of SVG that the panels share: coordinates, paths and animation.
import markup
import vectors { Vec2 }

// A place in the picture, with y downward.
pub type Point = Vec2<F64>

pub fn pair(point: Point) -> Text { "{point.x.round_to(1)} {point.y.round_to(1)}" }

pub fn polyline(points: [Point]) -> Text { "M{points.map(point => pair(point)).join(" ")}" }

// The smallest of 1, 2, 5, 10, 20 and so on that's at least this big, to space a grid by.
pub fn round_step(at_least: F64) -> F64 {
  power = 10.0.pow(at_least.log10().floor())
  power * ([1.0, 2.0, 5.0].first_where(digit => digit * power >= at_least) else 10.0)
}

pub fn multiples(step: F64, low: F64, high: F64) -> List<F64> {
  first = (low / step).ceil()
  count = ((high / step).floor() - first + 1.0).to_int() else panic("a grid has a few lines")
  List.filled_by(count, k => (first + F64(k)) * step)
}

expect round_step(130.0) == 200.0 and round_step(501.0) == 1000.0
expect multiples(5.0, -7.0, 10.0) == [-5.0, 0.0, 5.0, 10.0]

// The replay's length as it was paced, and the seconds that it takes on screen. Every animation
// lasts the whole replay and repeats, so that they all stay in step.
pub data Reel { total_ms: Int, seconds: F64 }

pub data Key { time: F64, values: List<F64> }

pub table Property | opening: Str {
  translate        | `animateTransform attributeName="transform" type="translate"`
  rotate           | `animateTransform attributeName="transform" type="rotate"`
  scale            | `animateTransform attributeName="transform" type="scale"`
  line_width       | `animate attributeName="stroke-width"`
  dash_offset      | `animate attributeName="stroke-dashoffset"`
}

// Moves a property of the enclosing element evenly from each key to the next.
pub fn Reel.animate(self, property: Property, keys: [Key]) -> Html {
  require not keys.is_empty()

  first = Key { ..keys[0], time: 0.0 }
  last = Key { ..keys[keys.size - 1], time: F64(@total_ms) }
  all_keys = without_idle_keys([first] + keys + [last])
  values =
    all_keys.map(key => key.values.map(value => value.round_to(8).without_exponent()).join(" "))
  @element(property.opening, all_keys.map(key => key.time), values)
}

// A key between two others of the same value changes nothing.
fn without_idle_keys(keys: [Key]) -> List<Key> {
  var kept = List<Key>()
  for k, key in keys {
    is_idle = 0 < k < keys.size - 1
      and keys[k - 1].values == key.values
      and key.values == keys[k + 1].values
    if not is_idle { kept.push(key) }
  }

  kept
}

// Shows the enclosing element only from one time to another.
pub fn Reel.show(self, from: Int, to: Int) -> Html {
  @element(switch, [0.0, F64(from), F64(to)], ["none", "inline", "none"])
}

// Hides the enclosing element during each of these times, which are in order.
pub fn Reel.hide(self, spells: [(Int, Int)]) -> Html {
  var times: List<F64> = [0.0], values: List<Text> = ["inline"]
  for (from, to) in spells {
    times.extend([F64(from), F64(to)])
    values.append(["none", "inline"])
  }

  @element(switch, times, values)
}

const switch = `animate attributeName="display" calcMode="discrete"`

// Html refuses any data in an animation's values. That's why this is private: its callers pass only
// numbers and their own literals.
fn Reel.element(self, opening: Str, times: [F64], values: [Text]) -> Html {
  shares = times.map(time => (time / F64(@total_ms)).round_to(7).without_exponent())
  markup.any_html(
    "<{opening} dur=\"{@seconds}s\" repeatCount=\"indefinite\" keyTimes=\"{shares.join(";")}\" values=\"{values.join(";")}\"/>"
  )
}

test "an animation holds its first and last values to the ends of the reel" {
  reel = Reel { total_ms: 1000, seconds: 2.5 }
  keys = [Key { time: 250.0, values: [1.0, 2.0] }, Key { time: 500.0, values: [3.5, 4.0] }]
  expect reel.animate(:translate, keys)
    .text()
    .ends_with(
      `dur="2.5s" repeatCount="indefinite" keyTimes="0;0.25;0.5;1" values="1 2;1 2;3.5 4;3.5 4"/>`
    )
}
