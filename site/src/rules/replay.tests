import ./geometry { point }
import ./samples { there_and_back }

fn at(seconds: F64) -> (Point?, Bearing)? {
  race = plan.plan(there_and_back)
  found = try fix(race.entries[0], race, seconds)
  (found.at.point(), found.heading)
}

test "a boat follows its zigzag up, runs back, and is gone after its last lap" {
  expect duration(plan.plan(there_and_back)) == 3 * 739
  expect at(0.0) == some((some(point(500, 550)), 315))
  expect at(417.0 / 4.0) == some((some(point(500, 450)), 45))
  expect at(739.0 + 417.0 + 161.0) == some((some(point(500, 350)), 180))
  expect at(3.0 * 739.0) is none
}
