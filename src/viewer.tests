// Plays a replay as a browser would, so that tests can ask what's on the screen, and where. It
// knows only SVG, and shares no code with what draws the replay.
import vectors { Vec2, vec2 }

// In the picture's pixels, with y downward.
pub type Pixel = Vec2<F64>

// An element of the picture. `origin` and `x_axis` say how its own coordinates are placed.
pub data Mark {
  tag: Text = "",
  text: Text = "",
  origin: Pixel = vec2(0.0, 0.0),
  x_axis: Pixel = vec2(1.0, 0.0),
  is_shown: Bool = true,
}

pub data Screen { marks: List<Mark> }

// The replay's length, in seconds.
pub fn length(picture: Str) -> F64 { number(attribute(picture, "dur").trim_suffix("s")) }

// What's visible this many seconds into the replay.
pub fn Screen.at(picture: Str, seconds: F64) -> Screen {
  var open: List<Mark> = [Mark {}], marks = List<Mark>()
  for piece in picture.split('<') {
    (tag, some(text)) = piece.cut('>') else continue
    if tag.starts_with("animate") {
      parent = copy open[open.size - 2]
      open[open.size - 1].animate(parent, tag, seconds / length(tag))
      continue
    }

    if not tag.starts_with("/") { open.push(open[open.size - 1].child(tag, text)) }
    if tag.starts_with("/") or tag.ends_with("/") {
      closed = open.pop() else panic("tags are balanced")
      if closed.is_shown { marks.push(closed) }
    }
  }

  Screen { marks }
}

// The marks that have this in their tag or their text.
pub fn Screen.all(self, part: Str) -> List<Mark> {
  @marks.filter(mark => mark.tag.contains(part) or mark.text.contains(part))
}

pub fn Screen.only(self, part: Str) -> Mark {
  [mark] = @all(part) else panic("expected one mark with {part}")
  mark
}

// The way that an arrow points on the screen, with a length of 1. Its path starts at its tip.
pub fn Mark.pointing(self) -> Pixel {
  tip = numbers(attribute(@tag, "d").trim_prefix("M").cut('L').0.replace("-", " -"))
  @turned(vec2(tip[0], tip[1])).normalize_or_zero()
}

// Where the corners of a path are on the screen. It has only straight lines, with no letter but M.
pub fn Mark.points(self) -> List<Pixel> {
  amounts = numbers(attribute(@tag, "d").replace("M", " "))
  amounts.chunks(2).map(pair => @origin + @turned(vec2(pair[0], pair[1])))
}

fn Mark.turned(self, own: Pixel) -> Pixel {
  @x_axis.scale(own.x) + vec2(-@x_axis.y, @x_axis.x).scale(own.y)
}

fn Mark.child(self, tag: Str, text: Str) -> Mark {
  var mark = Mark { ..self, tag, text }
  if attribute(tag, "display") == "none" { mark.is_shown = false }
  for step in attribute(tag, "transform").split(')') {
    if step.cut('(') is (kind, some(amounts)) { mark.transform(kind.trim(), numbers(amounts)) }
  }

  mark
}

fn Mark.transform(edit self, kind: Str, amounts: [F64]) {
  angle = amounts[0].to_radians()
  match kind {
    "translate" => @origin += @turned(vec2(amounts[0], amounts[1]))
    "scale" => @x_axis = @x_axis.scale(amounts[0])
    "rotate" => @x_axis = @turned(vec2(angle.cos(), angle.sin()))
    else => panic("the viewer doesn't know {kind}")
  }
}

// An animation takes the place of the element's own attribute. `share` runs from 0 to 1.
fn Mark.animate(edit self, parent: Mark, tag: Str, share: F64) {
  times = attribute(tag, "keyTimes").split(';').list()
  values = attribute(tag, "values").split(';').list()
  key = times.partition_point(time => number(time) <= share) - 1
  if attribute(tag, "attributeName") == "display" {
    @is_shown = parent.is_shown and values[key] != "none"
  } else if attribute(tag, "attributeName") == "transform" {
    (from, to) = (numbers(values[key]), numbers(values[key + 1]))
    part = (share - number(times[key])) / (number(times[key + 1]) - number(times[key]))
    @origin = parent.origin
    @x_axis = parent.x_axis
    amounts = List.filled_by(from.size, k => from[k] + (to[k] - from[k]) * part)
    @transform(attribute(tag, "type"), amounts)
  }
}

// Returns "" if the tag doesn't have it.
fn attribute(tag: Str, name: Str) -> Text {
  rest = tag.cut_text(" {name}=").1 else return ""
  rest[1..].cut(rest[0]).0
}

fn number(text: Str) -> F64 {
  text.to_float() else panic("expected a number, and got {text}")
}

fn numbers(text: Str) -> List<F64> { text.words().map(word => number(word)) }
