import ./knots { Knots }
import ./samples { plain_boat }

test "a drift is the current's run in one turn, to the nearest meter each way" {
  // Two knots run 20.6 m in 20 seconds, and six run 370.4 m in two minutes.
  (current_toward, knots, turn_seconds, east, south) = each(
    (90, 2, 20, 21, 0),
    (330, 2, 20, -10, -18),
    (180, 6, 120, 0, 370),
    (90, 0, 120, 0, 0),
    (90, 6, 0, 0, 0),
  )

  weather = Weather {
    wind_from: 0,
    wind_knots: 10,
    current_toward,
    current_knots: Knots.units(knots * 10),
  }

  expect drift_in_a_turn(Boat { ..plain_boat, turn_seconds }, weather) == point(east, south)
}
