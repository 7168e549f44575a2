import ./flight { Flight }
import ./pilot { Pilot }

test "a climb is shaded with its gain, and a gap is dotted and has no gain" {
  var pilot = Pilot {}
  pilot.fly(101, turn: 15.0, climb: 2.0)
  pilot.fly_unlogged(99, climb: 3.0)
  pilot.fly(101)
  film = Film.of(Flight.of(pilot.track()))
  axes = axes_for(film)
  [climb, gap, glide] =
    film.scenes.map(scene => band(film, axes, scene).into_text()) else panic("there are three")
  expect climb.contains(">+200 m<") and climb.contains(palette.glow)
  expect gap.contains("class='gap'") and gap.contains(">gap<") and not gap.contains(" m<")
  expect glide.contains(">-100 m<")
  expect axes.place(film, 0).x == left and axes.place(film, 201).x == right
  expect top < axes.place(film, 101).y < axes.place(film, 0).y < bottom
}
