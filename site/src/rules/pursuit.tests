import ./boat { TimeLimit }
import ./compass { Bearing }
import ./example { Model, example }
import ./layouts { lay_out }
import ./plan { Plan }
import ./weather { Weather }

// Runs a pursuit on the coach's stopwatch, with every stretch of sailing as slow as the margin
// allows. Times are in hundredths of a second.
fn is_everyone_back_in_time(race: Plan, laps: Int, setup: Setup) -> Bool {
  slow = 100 + setup.allowance.margin_percent
  races = race.entries.filter_map(entry => (try entry.lap_seconds()) * laps)
  trips_out = race.entries.filter_map(entry => entry.seconds(:out))
  if races.size < race.entries.size or trips_out.size < race.entries.size { return false }

  for index, entry in race.entries {
    first_start = setup.allowance.waiting_minutes * 6000 + (trips_out.max() else 0) * slow
    own_start = first_start + ((races.max() else 0) - races[index]) * 100
    back = own_start + (races[index] + (entry.seconds(:home) else return false)) * slow
    if back > entry.boat.limit_minutes * 6000 { return false }
  }

  true
}

test "a pursuit has the most laps that get everyone back, and changes no boat's own estimates" (
  models: [Model; 3],
  limits: [TimeLimit; 3],
  wind_from: Bearing,
) {
  boats = List.filled_by(3, id => models[id].boat(id, "Sailor", limits[id]))
  setup = Setup { ..example, boats, weather: Weather { ..example.weather, wind_from } }
  race = plan(Setup { ..setup, is_pursuit: true })
  laps = race.laps else 0
  expect laps == 0 or is_everyone_back_in_time(race, laps, setup)
  expect not is_everyone_back_in_time(race, laps + 1, setup)

  together = plan(setup)
  expect race.entries == together.entries and race.all_legs() == together.all_legs()
}

test "a standard course is made smaller, to leave time for the waits" {
  together = lay_out(example, :triangle) else panic("it wasn't laid")
  chasing = lay_out(Setup { ..example, is_pursuit: true }, :triangle) else panic("it wasn't laid")
  expect chasing.is_pursuit and is_everyone_back_in_time(plan(chasing), 2, chasing)
  expect not is_everyone_back_in_time(plan(together), 2, together)
}
