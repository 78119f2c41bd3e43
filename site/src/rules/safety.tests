import ./samples {
  creeping_boat, northerly, there_and_back, with_a_beat_home, with_rock, with_west_coast,
}
import ./setup { Setup }
import ./weather { Weather }

test "the farthest place may be a zigzag's corner and not a buoy" {
  race = plan.plan(there_and_back)
  expect farthest(race.entries[0], race, point(600, 350))
    == Farthest { at: point(300, 350), meters: 300 }
  expect farthest(race.entries[0], race, point(500, 600))
    == Farthest { at: point(500, 150), meters: 450 }
}

test "the best station is in the middle, unless that's shallow" {
  race = plan.plan(there_and_back)
  expect best_station(race, there_and_back.bay) == point(500, 350)
  beside_rock = best_station(race, with_rock(there_and_back, point(500, 350)).bay)
  expect 20 < (beside_rock?.meters_to(point(500, 350)) else 0) < 30
}

test "a distance is rounded up, so that a boat that's out of range never seems within it" {
  race = plan.plan(there_and_back)
  expect farthest(race.entries[0], race, point(600, 351))?.meters == 301
}

test "a station needs 10 m of deep water round it, off the shore as well" {
  coastal = Waters(with_west_coast(there_and_back, 200).bay)
  expect [100, 230, 231].map(x => is_deep(point(x, 350), coastal)) == [false, false, true]
}

// The beat is then the trip out, and the run is the trip home.
const with_a_beat_out = Setup {
  ..with_a_beat_home,
  weather: Weather { ..northerly, wind_from: 180 },
}

fn farthest_in(setup: Setup, station: Point) -> Farthest? {
  race = plan.plan(setup)
  farthest(race.entries[0], race, station)
}

test "the distance takes in the zigzag home and its waypoint, but not the zigzag out" {
  expect farthest_in(with_a_beat_home, point(700, 350))
    == Farthest { at: point(300, 350), meters: 400 }
  expect farthest_in(with_a_beat_out, point(700, 350))
    == Farthest { at: point(500, 550), meters: 283 }
  expect farthest_in(with_a_beat_out, point(500, 600))
    == Farthest { at: point(500, 150), meters: 450 }
}

test "a boat that can get round but not home still has a distance, as far as its waypoints" {
  expect farthest_in(Setup { ..with_a_beat_home, boats: [creeping_boat] }, point(500, 600))
    == Farthest { at: point(500, 150), meters: 450 }
}

test "the best station takes in the trip home, but not the trip out" {
  // The smallest circle round (500, 150), (700, 550) and (500, 550) is centered on the first two.
  expect best_station(plan.plan(with_a_beat_out), with_a_beat_out.bay) == point(600, 350)

  // With the beat's corner at (300, 350) as well, it's centered on (533, 383). Of the nearest
  // stations, this is the first that has them all within 241 m, and none does better.
  expect best_station(plan.plan(with_a_beat_home), with_a_beat_home.bay) == point(520, 390)
}
