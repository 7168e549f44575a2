// The panel beside the map. It has a card for each scene, and one for the totals.
import markup
import vectors { vec2 }
import ./camera { on_map }
import ./close_up
import ./debrief { Fact }
import ./film { Film }
import ./flight { Stretch }
import ./lift { SideRate }
import ./pace { Scene }
import ./palette { Stroke }
import ./reading { toward }
import ./svg
import ./words

const size = vec2(358.0, 470.0)
const margin = 20.0

pub fn draw(film: Film) -> Html {
  cards: List<Html> = film.scenes.map(scene => {
    "<g display='none'>{film.reel.show(scene.starts_at, scene.ends_at)}{card(film, scene)}</g>\n"
  })

  playing = (film.scenes[0].starts_at, film.scenes[film.scenes.size - 1].ends_at)
  """
    <rect width="{size.x}" height="{size.y}" rx="10" fill="{palette.panel}"/>
    <g>{film.reel.hide([playing])}{summary(film)}</g>
    {cards}
    """
}

fn heading(title: Str, subtitle: Str) -> Html {
  """
    <text x="{margin}" y="36" class="title">{title}</text>
    <text x="{margin}" y="58" class="label">{subtitle}</text>
    """
}

fn fact_rows(facts: [Fact], first_y: Int, spacing: Int) -> Html {
  Html.join(List.filled_by(facts.size, k => """
    <g transform="translate(0 {first_y + k * spacing})">
    <text x="{margin}" class="label">{facts[k].label}</text>
    <text x="{size.x - margin}" class="end">{facts[k].value}</text>
    </g>
    """))
}

fn summary(film: Film) -> Html {
  facts = debrief.summary(film.flight, film.scenes.map(scene => scene.entry))
  dial: Html = if film.flight.wind() is some(wind) {
    """
      <g transform="translate({size.x / 2.0} 372) scale(1.7)">{close_up.wind_dial(wind)}</g>
      <text x="{size.x / 2.0}" y="446" class="label middle">from the drift of {wind.circle_count.with_noun("complete circle", "complete circles")}</text>
      """
  } else {
    ""
  }

  // With many totals, the rows close up to stay above the dial.
  spacing = min(33, 200 / (facts.size - 1))
  title = if film.flight.track.is_part() { "This part" } else { "The whole flight" }
  "{heading(title, "Where height was gained and lost")}{fact_rows(facts, 100, spacing)}{dial}"
}

fn card(film: Film, scene: Scene) -> Html {
  (track, entry) = (film.flight.track, scene.entry)
  times = "{words.clock(track.time_of(entry.from))} to {words.clock(track.time_of(entry.to))}"
  body = if entry.content is :stretch(stretch) {
    stretch_body(film, scene, stretch)
  } else {
    gap_body(film, scene)
  }

  "{heading(entry.title(), times)}{body}"
}

fn gap_body(film: Film, scene: Scene) -> Html {
  """
    <path d="M70 210H288" class="gap"/>
    <circle cx="64" cy="210" r="5" fill="{palette.gap}"/><circle cx="294" cy="210" r="5" fill="{palette.gap}"/>
    <text x="{size.x / 2.0}" y="262" class="middle">The log doesn't show this part.</text>
    <text x="{size.x / 2.0}" y="286" class="label middle">{debrief.gap_note(film.flight, scene.entry)}</text>
    """
}

fn stretch_body(film: Film, scene: Scene, stretch: Stretch) -> Html {
  rate = film.flight.track.climb_rate(scene.entry.from, scene.entry.to)
    else return "<text x='{margin}' y='94'>Only one reading</text>"
  figure = if stretch.kind.is_circling {
    stacked_circles(film, scene)
  } else {
    side_view(film, scene)
  }

  """
    <text x="{margin}" y="94" class="title"><tspan fill="{palette.of_rate(rate)}">{words.height_change(film.flight.rise_cm(stretch))} at {words.rate(rate)} m/s</tspan></text>
    {figure}
    {fact_rows(debrief.facts(film.flight, stretch), 400, 26)}
    """
}

// Every complete circle around one center, with the climb rate on each side of it.
fn stacked_circles(film: Film, scene: Scene) -> Html {
  (track, flown) = (film.flight.track, film.circles_in(scene))
  steps = lift.steps_around_all(track, flown)
  farthest = steps.map(step => step.from.length()).max() else panic("circling has a circle")
  pixels = 84.0 / farthest
  strokes = steps.map(step => Stroke {
    from: on_map(step.from).scale(pixels),
    to: on_map(step.to).scale(pixels),
    climb_rate: film.smooth_rate(step.at, step.at + 1),
  })

  rates = lift.rates_by_side(track, flown)
  best = lift.strongest(rates)
  """
    <g transform="translate({size.x / 2.0} 236)">
    <g fill="none" stroke-width="2" stroke-linecap="round">{palette.paint(strokes)}</g>
    {rates.map(rate => side_label(rate, rate == best))}
    <text y="138" class="small middle">m/s around the circle, with the drift taken out</text>
    </g>
    """
}

fn side_label(rate: SideRate, is_strongest: Bool) -> Html {
  at = svg.pair(on_map(toward(rate.side.bearing())).times(vec2(118.0, 106.0)))
  value = words.rate(F64(rate.cm_per_second) / 100.0)
  if not is_strongest {
    return "<text transform='translate({at})' y='5' class='label middle'>{value}</text>"
  }

  """
    <path transform="rotate({rate.side.bearing()})" d="M0-52L11-32H3V0H-3V-32H-11Z" fill="{palette.glow}"/>
    <g transform="translate({at})">
    <rect x="-25" y="-12" width="50" height="24" rx="12" fill="{palette.background}" stroke="{palette.glow}"/>
    <text y="5" class="strong middle">{value}</text>
    </g>
    """
}

// Altitude against time. Small changes are drawn at one scale, so that a steep glide looks steep.
fn side_view(film: Film, scene: Scene) -> Html {
  (track, entry) = (film.flight.track, scene.entry)
  (low, high) = track.altitude_range(entry.from, entry.to)
  (middle, pixels) = ((low + high) / 2.0, 190.0 / max(high - low, 500.0))
  strokes = film.strokes(
    scene,
    index => vec2(
      (size.x - 2.0 * margin) * track.seconds(entry.from, index)
        / track.seconds(entry.from, entry.to),
      (middle - track.readings[index].altitude()) * pixels,
    ),
  )

  (start, end) = (track.readings[entry.from].altitude_cm, track.readings[entry.to].altitude_cm)
  """
    <g transform="translate({margin} 236)">
    <g fill="none" stroke-width="3.5" stroke-linecap="round">{palette.paint(strokes)}</g>
    <text x="{size.x / 2.0 - margin}" y="138" class="small middle">From the side: {words.height(start)} to {words.height(end)}</text>
    </g>
    """
}
