// What's drawn over the map while it's enlarged on a spell of circling.
import markup
import vectors { vec2 }
import ./camera { circle_pixels, on_map }
import ./circles { Wind }
import ./film { Film }
import ./lift { Side }
import ./pace { Scene }
import ./palette
import ./reading { toward }
import ./svg
import ./words

pub fn draw(film: Film) -> Html {
  overlays =
    film.scenes.filter(scene => scene.entry.is_circling()).map(scene => overlay(film, scene))
  """
    <radialGradient id="glow">
    <stop offset="0" stop-color="{palette.glow}" stop-opacity="0.4"/>
    <stop offset="1" stop-color="{palette.glow}" stop-opacity="0"/>
    </radialGradient>
    {overlays}
    """
}

fn overlay(film: Film, scene: Scene) -> Html {
  flown = film.circles_in(scene)
  var marks: List<Html> = [scale_bar(camera.close_scale(film, scene))]
  if lift.strongest(lift.rates_by_side(film.flight.track, flown)) is some(best) {
    marks.push(strongest_side(best.side))
  }

  if Wind.of(flown) is some(wind) {
    marks.push("""
      <g transform="translate(44 44)">{wind_dial(wind)}
      <text x="36" y="-3" class="small halo">The circles' drift shows the wind</text>
      <text x="36" y="16" class="halo">{words.wind(wind)}</text>
      </g>
      """)
  }

  // The marks only line up with the circles once the camera has arrived.
  "<g display='none'>{film.reel.show(scene.moves_at, scene.stops_at)}{marks}</g>\n"
}

fn strongest_side(side: Side) -> Html {
  (center, outward) = (camera.size.scale(0.5), on_map(toward(side.bearing())))
  label = center + outward.scale(circle_pixels + 50.0) + vec2(outward.x * 50.0, 5.0)
  """
    <circle transform="translate({svg.pair(center + outward.scale(circle_pixels * 0.85))})" r="{circle_pixels}" fill="url(#glow)"/>
    <text transform="translate({svg.pair(label)})" class="strong middle halo">Strongest side</text>
    """
}

// An arrow that points the way the air moves.
pub fn wind_dial(wind: Wind) -> Html {
  arrow: Html = if words.is_calm(wind) {
    ""
  } else {
    "<path transform='rotate({wind.from_bearing()})' d='M0 19L-9 4L-2.5 6V-18H2.5V6L9 4Z' fill='{palette.wind}'/>"
  }

  "<circle r='26' fill='{palette.background}' stroke='{palette.unflown}'/>{arrow}"
}

fn scale_bar(meters_per_pixel: F64) -> Html {
  meters = svg.round_step(meters_per_pixel * 50.0)
  """
    <path d="M14 452v5h{(meters / meters_per_pixel).round()}v-5" fill="none" stroke="{palette.faint}"/>
    <text x="19" y="450" class="small halo">{words.distance(meters)}</text>
    """
}
