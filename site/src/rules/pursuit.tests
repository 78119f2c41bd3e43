import ./boat { Boat, TimeLimit }
import ./compass { Bearing }
import ./example { Model, example }
import ./layouts { lay_out }
import ./plan { plan }
import ./samples { creeping_boat, plain_boat, pointing_boat, there_and_back, with_a_beat_home }
import ./weather { Weather }

fn starts(setup: Setup) -> List<Int?> {
  race = plan(setup)
  race.entries.map(entry => starts_at(entry, race))
}

// Ann's lap takes 739 s and Ben's 1,169 s, and Ben has time for two.
const ann_and_ben = Setup {
  ..there_and_back,
  boats: [pointing_boat, Boat { ..plain_boat, id: 2, sailor: "Ben" }],
  is_pursuit: true,
}

test "in a pursuit the faster boat starts later, and otherwise they start together" {
  expect starts(ann_and_ben) == [some(2 * (1169 - 739)), some(0)]
  expect starts(Setup { ..ann_and_ben, is_pursuit: false }) == [some(0), some(0)]
}

test "a boat that sits out or can't get round has no say in the starts" {
  resting = Boat { ..ann_and_ben.boats[1], is_racing: false }
  stuck = Boat { ..creeping_boat, id: 3 }
  expect starts(Setup { ..ann_and_ben, boats: [pointing_boat, resting, stuck] }) == [some(0), none]
  expect starts(Setup { ..ann_and_ben, boats: [stuck] }) == [none]
  expect starts(Setup { ..ann_and_ben, boats: [] }).is_empty()
}

test "in a pursuit, a boat that can get round but can't sail a trip is still chased" {
  boats = [pointing_boat, Boat { ..creeping_boat, id: 2 }]
  race = plan(Setup { ..with_a_beat_home, boats, is_pursuit: true })
  slow_lap = race.entries[1].seconds(:lap) else panic("it can creep along both reaches")
  expect race.entries[1].seconds(:home) is none and race.laps is none
  expect starts_at(race.entries[0], race) == slow_lap - 216
    and starts_at(race.entries[1], race) == 0
}

test "waiting for a start can cost a lap, or leave no count that fits" {
  // Ann is afloat for 600 s, and for each lap 887 s more, or 1,317 s with her wait for Ben.
  (limit_minutes, together, chasing) = each((54, 2, 2), (53, 2, 1), (32, 1, 1), (31, 1, 0))
  boats = [Boat { ..pointing_boat, limit_minutes }, ann_and_ben.boats[1]]
  expect plan(Setup { ..there_and_back, boats }).laps == together
  expect (plan(Setup { ..ann_and_ben, boats }).laps else 0) == chasing
}

// Runs a pursuit on the coach's stopwatch, with every stretch of sailing as slow as the margin
// allows. Times are in hundredths of a second.
fn is_everyone_back_in_time(race: Plan, laps: Int, setup: Setup) -> Bool {
  slow = 100 + setup.allowance.margin_percent
  races = race.entries.filter_map(entry => (try entry.seconds(:lap)) * laps)
  trips_out = race.entries.filter_map(entry => entry.seconds(:out))
  if races.size < race.entries.size or trips_out.size < race.entries.size { return false }

  for index, entry in race.entries {
    first_start = setup.allowance.waiting_minutes * 6000 + (trips_out.max() else 0) * slow
    own_start = first_start + ((races.max() else 0) - races[index]) * 100
    back = own_start + (races[index] + (entry.seconds(:home) else return false)) * slow
    if back > entry.boat.limit_minutes * 6000 { return false }
  }

  true
}

test "a pursuit has the most laps that get everyone back, and changes no boat's own estimates" (
  models: [Model; 3],
  limits: [TimeLimit; 3],
  wind_from: Bearing,
) {
  boats = List.filled_by(3, id => models[id].boat(id, "Sailor", limits[id]))
  setup = Setup { ..example, boats, weather: Weather { ..example.weather, wind_from } }
  race = plan(Setup { ..setup, is_pursuit: true })
  laps = race.laps else 0
  expect laps == 0 or is_everyone_back_in_time(race, laps, setup)
  expect not is_everyone_back_in_time(race, laps + 1, setup)

  together = plan(setup)
  expect race.entries == together.entries and race.legs.in_order() == together.legs.in_order()
}

test "a standard course is made smaller, to leave time for the waits" {
  together = lay_out(example, :triangle) else panic("it wasn't laid")
  chasing = lay_out(Setup { ..example, is_pursuit: true }, :triangle) else panic("it wasn't laid")
  expect chasing.is_pursuit and is_everyone_back_in_time(plan(chasing), 2, chasing)
  expect not is_everyone_back_in_time(plan(together), 2, together)
}
