import ./boat { Boat }
import ./example { example }
import ./samples { northerly, pointing_boat, there_and_back }
import ./weather { Weather }

fn first_leg(limit_minutes: Int) -> Int? {
  setup = Setup { ..there_and_back, boats: [Boat { ..pointing_boat, limit_minutes }] }
  plan(try lay_out(setup, :up_and_down)).legs[0].meters()
}

test "a course is as large as the limit allows for two laps, or else for one" {
  // Two laps of 250 m take 484 s each, or 19.4 minutes with the margin, and 275 m takes over 21.
  expect first_leg(30) == 250
  expect first_leg(15) == 100
  expect first_leg(12) is none
}

test "every layout can be laid in the example bay, square to the wind" {
  layout = each(Layout.up_and_down, Layout.triangle, Layout.box, Layout.reaches)
  weather = Weather { ..northerly, wind_from: 120 }
  race = plan(lay_out(Setup { ..example, weather }, layout) else panic("it wasn't laid"))
  expect race.legs[0].bearing() == (if layout == :reaches { 30 } else { 120 })
  expect (race.laps else 0) >= 2 and not race.legs.any(leg => leg.is_flagged())
}
