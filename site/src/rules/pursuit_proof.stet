// Proves that the starts do what they're for, by each boat's own times. Nothing in this file runs.
import ./plan { plan }
import ./pursuit { starts_at }
import ./replay { duration }
import ./setup { Setup }

// Every boat that gets round finishes as the replay ends, and no other has a start.
pub proof fn a_pursuit_finishes_together(setup: Setup) {
  require setup.is_pursuit

  spec race = plan(setup)
  claim every entry in race.entries {
    if entry.seconds(:lap) is some(lap) {
      race.race_seconds(entry) == lap * race.laps_shown()
        and starts_at(entry, race) is some(start)
        and start + lap * race.laps_shown() == duration(race)
    } else {
      starts_at(entry, race) is none
    }
  }

  prove duration(race) == race.chased_lap * race.laps_shown()
}

// The stopwatch starts with the slowest boat, and nobody goes before it.
pub proof fn the_slowest_starts_first(setup: Setup) {
  spec race = plan(setup)
  claim every entry in race.entries {
    if entry.seconds(:lap) is some(lap) {
      is_slowest = every other in race.entries { (other.seconds(:lap) else 0) <= lap }
      starts_at(entry, race) is some(start) and start >= 0 and (if is_slowest { start == 0 })
    }
  }
}

// The wait that's held against a sailor's limit is just the one until their start.
pub proof fn only_the_wait_is_counted(setup: Setup) {
  spec race = plan(setup)
  claim every entry in race.entries {
    race.pace(entry).handicap * race.laps_shown() == (starts_at(entry, race) else 0)
  }
}

pub proof fn with_one_start_nobody_waits(setup: Setup) {
  require not setup.is_pursuit

  spec race = plan(setup)
  claim every entry in race.entries { (starts_at(entry, race) else 0) == 0 }
}
