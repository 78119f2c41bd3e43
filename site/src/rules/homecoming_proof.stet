// The harm that a plan is there to prevent: a sailor is still out when their time is up. It's told
// from each boat's own times, and owes nothing to the rule for a lap count. Nothing here runs.
import ./entry { Entry }
import ./laps { Allowance, head_home_by }
import ./plan { Plan, plan }
import ./pursuit { starts_at }
import ./setup { Setup }

// Whoever in the fleet a sailor has to wait for, the suggested laps get them out, round and home.
// That holds from their own start, however late in a pursuit it is.
pub proof fn the_laps_get_everyone_home(setup: Setup) {
  spec race = plan(setup)
  claim if race.laps is some(count) {
    every entry in race.entries {
      every other in race.entries { is_home_in_time(entry, other, race, count, setup.allowance) }
    }
  }

  count = race.laps else return
  prove every other in race.entries {
    other.seconds(:out) is some(out) and out <= race.longest_trip_out
  }

  prove every entry in race.entries {
    entry.seconds(:lap) is some(lap)
      and entry.seconds(:home) is some(home)
      and starts_at(entry, race) is some(start)
      and with_allowance(race.longest_trip_out + count * lap + home, setup.allowance) + start * 100
        <= limit(entry)
  }
}

spec fn is_home_in_time(
  entry: Entry,
  waited_for: Entry,
  race: Plan,
  laps: Int,
  allowance: Allowance,
) -> Bool {
  waited_for.seconds(:out) is some(out)
    and entry.seconds(:lap) is some(lap)
    and entry.seconds(:home) is some(home)
    and starts_at(entry, race) is some(start)
    and start >= 0
    and with_allowance(out + laps * lap + home, allowance) + start * 100 <= limit(entry)
}

// A sailor who leaves at their time is back within their limit, whoever they had to wait for.
pub proof fn heading_home_on_time_is_soon_enough(setup: Setup) {
  spec race = plan(setup)
  claim every entry in race.entries {
    if head_home_by(race.pace(entry), setup.allowance) is some(leaving) {
      entry.seconds(:out) is not none
        and entry.seconds(:home) is some(home)
        and every other in race.entries {
          if other.seconds(:out) is some(out) {
            with_allowance(out + home, setup.allowance) + leaving * 100 <= limit(entry)
          }
        }
    }
  }
}

// These two are in hundredths of a second.
spec fn with_allowance(sailing_seconds: Int, allowance: Allowance) -> Int {
  allowance.waiting_minutes * 6000 + sailing_seconds * (100 + allowance.margin_percent)
}

spec fn limit(entry: Entry) -> Int { entry.boat.limit_minutes * 6000 }
