import ./flight { Flight }
import ./made_up
import ./track { Track }

test "each climb's card points to the side where the thermal's core was put" {
  made = made_up.flight(each(0..5))
  film = Film.of(Flight.of(Track.of(made.readings) else panic("it has readings")))
  climbs = film.scenes.filter(scene => scene.entry.title().starts_with("Climb"))
  expect climbs.size == made.strong_sides.size
  for k, side in made.strong_sides {
    shown = card(film, climbs[k]).into_text()
    expect shown.contains(">Climb {k + 1}<") and shown.contains(">{side.title}<")
    expect shown.contains("rotate({side.bearing()})") and shown.count("rotate(") == 1
  }
}
