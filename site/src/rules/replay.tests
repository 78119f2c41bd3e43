import ./bay { Place }
import ./boat { Boat }
import ./geometry { point }
import ./samples { northerly, plain_boat, pointing_boat, there_and_back }
import ./setup { Buoy }
import ./weather { Weather }

fn at(seconds: F64) -> (Point?, Bearing)? {
  race = plan(there_and_back)
  found = try fix(race.entries[0], race, seconds)
  (found.at.point(), found.heading)
}

test "a boat follows its zigzag up, runs back, and is gone after its last lap" {
  expect duration(plan(there_and_back)) == 3 * 739
  expect at(0.0) == some((some(point(500, 550)), 315))
  expect at(417.0 / 4.0) == some((some(point(500, 450)), 45))
  expect at(739.0 + 417.0 + 161.0) == some((some(point(500, 350)), 180))
  expect at(3.0 * 739.0) is none
}

test "in a current, a boat points along its heading and not along its track" {
  // The flood sets the boat to windward, so its track is only 29° off the wind.
  flood = Weather { ..northerly, wind_knots: 8, current_toward: 0, current_knots: 1.7 }
  race = plan(Setup { ..there_and_back, weather: flood })
  found = fix(race.entries[0], race, 30.0) else panic("the boat is on its first board")
  expect found.heading == 315 and found.at.minus(point(500, 550).vector()).bearing() == 331
}

test "in a pursuit, a boat waits at the first buoy and then sails its usual race" {
  // Ben's two laps take 2,338 s, so Ann starts at 860 s.
  boats = [pointing_boat, Boat { ..plain_boat, id: 2 }]
  race = plan(Setup { ..there_and_back, boats, is_pursuit: true })
  for seconds in [0.0, 1.0, 859.5, 860.0] {
    expect fix(race.entries[0], race, seconds) == Fix { at: point(500, 550).vector(), heading: 315 }
  }

  expect fix(race.entries[0], race, 860.0 + 417.0 / 4.0)?.at.point() == point(500, 450)
  expect duration(race) == 2338
}

test "in any pursuit, those that get round wait at the first buoy and leave the chart together" (
  weather: Weather,
  boats: [Boat; 3],
  places: [Place; 3],
) {
  race = plan(Setup {
    ..there_and_back,
    weather,
    boats: List.filled_by(3, id => Boat { ..boats[id], id }),
    buoys: List.filled_by(3, id => Buoy { id, at: places[id] }),
    is_pursuit: true,
  })

  end = F64(duration(race))
  for entry in race.entries {
    expect (fix(entry, race, end - 0.5) is none) == (entry.seconds(:lap) is none)
    expect fix(entry, race, end) is none
    start = starts_at(entry, race) else continue
    expect fix(entry, race, F64(start / 2))?.at.point() == places[0]
  }
}
