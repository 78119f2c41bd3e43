import ./geometry { point }
import ./samples { northerly, there_and_back }
import ./weather { Weather }

fn at(seconds: F64) -> (Point?, Bearing)? {
  race = plan(there_and_back)
  found = try fix(race.entries[0], race, seconds)
  (found.at.point(), found.heading)
}

test "a boat follows its zigzag up, runs back, and is gone after its last lap" {
  expect duration(plan(there_and_back)) == 3 * 739
  expect at(0.0) == some((some(point(500, 550)), 315))
  expect at(417.0 / 4.0) == some((some(point(500, 450)), 45))
  expect at(739.0 + 417.0 + 161.0) == some((some(point(500, 350)), 180))
  expect at(3.0 * 739.0) is none
}

test "in a current, a boat points along its heading and not along its track" {
  // The flood sets the boat to windward, so its track is only 29° off the wind.
  flood = Weather { ..northerly, wind_knots: 8, current_toward: 0, current_knots: 1.7 }
  race = plan(Setup { ..there_and_back, weather: flood })
  found = fix(race.entries[0], race, 30.0) else panic("the boat is on its first board")
  expect found.heading == 315 and found.at.minus(point(500, 550).vector()).bearing() == 331
}
