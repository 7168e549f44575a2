import ./pilot { Pilot }

test "a climb is shaded with its gain, and a gap is dotted and has no gain" {
  var pilot = Pilot {}
  pilot.fly(101, turn: 15.0, climb: 2.0)
  pilot.fly_unlogged(99, climb: 3.0)
  pilot.fly(101)
  film = Film.of(pilot.flight())
  axes = axes_for(film)
  [climb, gap, glide] =
    film.scenes.map(scene => band(film, axes, scene).into_text()) else panic("there are three")
  expect climb.contains(">+200 m<") and climb.contains(palette.glow)
  expect gap.contains("class='gap'") and gap.contains(">gap<") and not gap.contains(" m<")
  expect glide.contains(">-100 m<")
  expect axes.place(film, 0).x == left and axes.place(film, 201).x == right
  expect top < axes.place(film, 101).y < axes.place(film, 0).y < bottom
}

test "a launch and a landing each have a shade of their own" {
  var pilot = Pilot {}
  pilot.wait_and_roll()
  pilot.fly(100, climb: 1.5)
  pilot.fly(150)
  pilot.roll_to_stop()
  film = Film.of(pilot.flight())
  bands = film.scenes.map(scene => band(film, axes_for(film), scene).into_text())
  [_, launch, landing, _] = bands else panic("there are four")
  expect launch.contains(">+150 m<") and launch.contains(palette.launch)
  expect landing.contains(">-150 m<") and landing.contains(palette.landing)
  shades: List<Text> = [palette.launch, palette.landing, palette.glow, palette.waste, palette.gap]
  expect Set.of(shades).size == 5
}
