import ./pilot { Pilot }

fn circle_in_lift(take pilot: Pilot, turn: F64, side: Side, lean: F64) -> List<SideRate> {
  pilot.circle_in_lift(150, turn, side.bearing(), lean)
  track = pilot.track()
  rates_by_side(track, circles.find(track))
}

test "the strongest side is found, whatever the wind and the way of turning" {
  side = each(Side.all)
  pilot = Pilot { wind: each(vec2(0.0, 0.0), vec2(-8.0, 6.0)), log_every_ms: each(1000, 4000) }
  rates = circle_in_lift(pilot, each(14.0, -17.0), side, lean: 1.0)
  expect rates.size == 8
  expect strongest(rates) is some(best) and best.side == side and 275 <= best.cm_per_second <= 300
}

test "a centered climb has no strongest side" {
  rates = circle_in_lift(Pilot { wind: vec2(5.0, 0.0) }, 15.0, :north, lean: 0.0)
  expect rates.size == 8 and rates.all(rate => rate.cm_per_second == 200)
  expect strongest(rates) is none
}

expect Side.east.bearing() == 90.0 and toward(Side.east.bearing()).x == 1.0
