import ./boat { Boat }
import ./example { example }
import ./samples { northerly, pointing_boat, there_and_back, with_rock }
import ./weather { Weather }

fn first_leg(limit_minutes: Int) -> Int? {
  setup = Setup { ..there_and_back, boats: [Boat { ..pointing_boat, limit_minutes }] }
  plan(try lay_out(setup, :up_and_down)).legs.lap[0].meters()
}

test "a course is as large as the limit allows for two laps, or else for one" {
  // Two laps of 250 m take 484 s each, or 19.4 minutes with the margin, and 275 m takes over 21.
  expect first_leg(30) == 250
  expect first_leg(15) == 100
  expect first_leg(12) is none
}

test "every layout can be laid in the example bay, square to the wind" {
  layout = each(Layout.up_and_down, Layout.triangle, Layout.box, Layout.reaches)
  weather = Weather { ..northerly, wind_from: 120 }
  race = plan(lay_out(Setup { ..example, weather }, layout) else panic("it wasn't laid"))
  expect race.legs.lap[0].bearing() == (if layout == :reaches { 30 } else { 120 })
  expect (race.laps else 0) >= 2 and not race.legs.lap.any(leg => leg.is_flagged())
}

fn with_route(limit_minutes: Int, waypoints: List<bay.Place>) -> Setup {
  Setup { ..there_and_back, boats: [Boat { ..pointing_boat, limit_minutes }], waypoints }
}

fn laid_out(setup: Setup) -> Setup { lay_out(setup, :up_and_down) else panic("it wasn't laid") }

test "a course leaves time for the trips, and stays in the middle if it can" {
  // The trips take 410 s between the waypoints, and the last is where the first buoy goes.
  laid = laid_out(with_route(36, [point(100, 450), point(500, 450)]))
  expect laid.buoys.map(buoy => buoy.at) == [point(500, 450), point(500, 250)]
  expect laid.waypoints == [point(100, 450), point(500, 450)] and plan(laid).laps == 2
}

test "a course is laid near the route if the trips to the middle would take too long" {
  // The middle is over 10 minutes from this corner and back.
  laid = laid_out(with_route(20, [point(90, 640)]))
  expect laid.buoys[0].at.meters_to(point(90, 640)) < 30 and plan(laid).laps == 2
}

test "a flag on a trip doesn't stop a course being offered" {
  race = plan(laid_out(with_rock(with_route(60, [point(100, 550)]), point(100, 550))))
  expect race.legs.in_order().map(leg => leg.is_flagged()) == [true, false, false, true]
}

test "no course is offered if the trips leave no time for one" {
  expect lay_out(with_route(18, [point(100, 450), point(500, 450)]), :up_and_down) is none
}
