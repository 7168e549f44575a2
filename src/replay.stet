// Puts the panels together as one animated SVG. It needs no script, and a viewer that can't animate
// shows the finished flight.
import markup
import ./barogram
import ./cards
import ./debrief
import ./film { Film }
import ./map
import ./palette
import ./words

const style: Html = embed "style.html"

pub fn draw(film: Film) -> Text {
  track = film.flight.track
  duration = words.clock(track.seconds(0, track.readings.size - 1))
  picture: Html = """
    <svg xmlns="http://www.w3.org/2000/svg" viewBox="0 0 1200 760" role="img">
    <title>A glider flight replayed</title>
    {style}
    <rect width="1200" height="760" fill="{palette.background}"/>
    <text x="24" y="38" class="title">A glider flight replayed</text>
    <text x="24" y="61" class="label">{duration} of log. {debrief.about_log(film.flight)}</text>
    <g transform="translate(912 30)">{legend()}</g>
    <g transform="translate(24 76)">{map.draw(film)}</g>
    <g transform="translate(818 76)">{cards.draw(film)}</g>
    <g transform="translate(24 560)">{barogram.draw(film)}</g>
    </svg>

    """
  picture.xml()
}

fn legend() -> Html {
  swatches: List<Html> = List.filled_by(29, k => {
    "<rect x='{k * 9}' width='10' height='9' fill='{palette.of_rate(F64(k) / 4.0 - 3.0)}'/>"
  })

  ticks: List<Html> = List.filled_by(8, k => {
    "<text x='{k * 36 + 5}' y='26' class='small middle'>{k - 3}</text>"
  })

  "<text x='-12' y='9' class='label end'>Sink and lift, m/s</text>{swatches}{ticks}"
}
