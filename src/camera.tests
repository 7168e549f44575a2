import ./flight { Flight }
import ./made_up

fn made_up_film(seed: Int) -> Film {
  Film.of(Flight.of(Track.of(made_up.flight(seed).readings) else panic("it has readings")))
}

test "every climb is enlarged, glides aren't, and the glider never leaves the map" {
  film = made_up_film(each(0..5))
  track = film.flight.track
  whole = overview(film)
  planned = shots(film, whole)
  expect planned.map(shot => shot.time).is_sorted()
  for scene in film.scenes {
    if scene.entry.content is :gap { continue }
    for frame in scene.frames(track) {
      view = view_at(planned, frame.time)
      pixels = (place(track, frame.index) - view.center).scale(1.0 / view.scale)
      expect pixels.abs().over(size).max_abs_component() < 0.5
      if scene.entry.is_circling() {
        expect view.scale < whole.scale / 10.0
      } else {
        expect view.scale.is_near(whole.scale, 0.001)
      }
    }
  }
}

test "a close-up keeps the circles in the middle" {
  film = made_up_film(1)
  track = film.flight.track
  planned = shots(film, overview(film))
  for scene in film.scenes {
    for circle in film.circles_in(scene) {
      index = (circle.first + circle.last) / 2
      view = view_at(planned, scene.time_of(track, index))
      expect ((place(track, index) - view.center).length() / view.scale).is_near(
        circle_pixels,
        20.0,
      )
    }
  }
}
