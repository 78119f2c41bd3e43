// What follows from a setup: each racing boat's entry, the survey of each leg, and the laps.
import ./entry { Entry, StageSeconds, enter, longest }
import ./laps { LapCount, Pace, fits, suggest }
import ./plan_rules {
  estimates_every_boat_fairly, flags_every_leg_over_shallows, flags_only_for_a_reason,
  follows_the_route, goes_round_the_buoys, keeps_every_boat_off_the_wind,
  suggests_the_most_laps_that_fit, waits_for_the_slowest,
}
import ./pursuit { handicap, lap_to_chase }
import ./setup { Setup }
import ./stages { ByStage }
import ./survey { Leg, survey_all }

pub data Plan {
  entries: List<Entry>,
  legs: ByStage<Leg>,
  // In seconds. Everyone is charged this, since the fleet waits for its slowest boat.
  longest_trip_out: StageSeconds = 0,
  // In a pursuit, the seconds that a lap takes the boat that starts first. It's 0 with one start.
  chased_lap: StageSeconds = 0,
  laps: LapCount?,
}

pub fn plan(setup: Setup) -> Plan {
  // These are the page's three rules, which plan_rules.stet spells out.
  claim keeps_every_boat_off_the_wind(result, setup)
  claim suggests_the_most_laps_that_fit(result, setup)
  claim flags_every_leg_over_shallows(result, setup)

  // These stop a plan from meeting them the easy way, as by leaving out a boat or flagging it all.
  claim goes_round_the_buoys(result, setup)
  claim follows_the_route(result, setup)
  claim estimates_every_boat_fairly(result, setup)
  claim waits_for_the_slowest(result, setup)
  claim flags_only_for_a_reason(result, setup)

  // There's an answer for every setup.
  claim never panics
  claim terminates

  entries = setup.boats.filter(boat => boat.is_racing).map(boat => enter(boat, setup))
  longest_trip_out = longest(entries, :out)
  chased_lap = lap_to_chase(entries, setup)
  paces = entries.map(entry => pace_of(entry, longest_trip_out, chased_lap))
  laps = suggest(paces, setup.allowance)
  prove if laps is some(count) {
    any entry in entries {
      not fits(count + 1, pace_of(entry, longest_trip_out, chased_lap), setup.allowance)
    }
  }

  legs = ByStage {
    out: survey_all(:out, entries, setup),
    lap: survey_all(:lap, entries, setup),
    home: survey_all(:home, entries, setup),
  }

  Plan { entries, legs, longest_trip_out, chased_lap, laps }
}

// The laps that times are given for. If no count fits, the page shows what one lap would take.
pub fn Plan.laps_shown(self) -> Int { @laps else 1 }

// A boat's own time round the laps that are shown, which is none if it can't get round.
pub fn Plan.race_seconds(self, entry: Entry) -> Int? { (try entry.seconds(:lap)) * @laps_shown() }

pub fn Plan.pace(self, entry: Entry) -> Pace { pace_of(entry, @longest_trip_out, @chased_lap) }

fn pace_of(entry: Entry, longest_trip_out: StageSeconds, chased_lap: StageSeconds) -> Pace {
  claim result.lap_seconds == entry.seconds(:lap)
    and result.limit_minutes == entry.boat.limit_minutes
  claim if entry.seconds(:out) is not none and entry.seconds(:home) is some(home) {
    result.trip_seconds is some(trips) and trips == longest_trip_out + home
  } else {
    result.trip_seconds is none
  }

  way_home = if entry.seconds(:out) is none { none } else { entry.seconds(:home) }
  Pace {
    lap_seconds: entry.seconds(:lap),
    trip_seconds: way_home.map(home => longest_trip_out + home),
    limit_minutes: entry.boat.limit_minutes,
    handicap: handicap(entry, chased_lap) else 0,
  }
}
