// When each boat starts. In a pursuit the slowest goes first, and the others wait for as long as
// they will gain on it. pursuit_proof.stet proves that they then finish together.
import ./entry { Entry, StageSeconds, longest }
import ./plan { Plan }
import ./setup { Setup }

// The seconds that a lap takes the boat that starts first. With one start there's nobody to chase,
// so it's 0, and nobody waits.
pub fn lap_to_chase(entries: [Entry], setup: Setup) -> StageSeconds {
  if setup.is_pursuit { longest(entries, :lap) } else { 0 }
}

// What a boat gains in each lap on the one that it chases. It's none if the boat can't get round.
pub fn handicap(entry: Entry, chased_lap: StageSeconds) -> StageSeconds? {
  max(chased_lap - (try entry.seconds(:lap)), 0)
}

// When a boat starts, in seconds after the first start. It's none if the boat can't get round.
pub fn starts_at(entry: Entry, race: Plan) -> Int? {
  (try handicap(entry, race.chased_lap)) * race.laps_shown()
}
