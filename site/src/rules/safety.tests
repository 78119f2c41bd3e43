import ./samples { there_and_back, with_rock, with_west_coast }

test "the farthest place may be a zigzag's corner and not a buoy" {
  race = plan.plan(there_and_back)
  expect farthest(race.entries[0], race, point(600, 350))
    == Farthest { at: point(300, 350), meters: 300 }
  expect farthest(race.entries[0], race, point(500, 600))
    == Farthest { at: point(500, 150), meters: 450 }
}

test "the best station is in the middle, unless that's shallow" {
  race = plan.plan(there_and_back)
  expect best_station(race, there_and_back.bay) == point(500, 350)
  beside_rock = best_station(race, with_rock(there_and_back, point(500, 350)).bay)
  expect 20 < (beside_rock?.meters_to(point(500, 350)) else 0) < 30
}

test "a distance is rounded up, so that a boat that's out of range never seems within it" {
  race = plan.plan(there_and_back)
  expect farthest(race.entries[0], race, point(600, 351))?.meters == 301
}

test "a station needs 10 m of deep water round it, off the shore as well" {
  coastal = with_west_coast(there_and_back, 200).bay
  expect [100, 230, 231].map(x => is_deep(point(x, 350), coastal, coastal.coastline()))
    == [false, false, true]
}
