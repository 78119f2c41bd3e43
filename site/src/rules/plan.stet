// What follows from a setup: each racing boat's entry, the survey of each leg, and the laps.
import ./entry { Entry, StageSeconds, enter, longest }
import ./helm { Helm }
import ./laps { LapCount, Pace, fits, suggest }
import ./plan_rules {
  flags_its_shallows, is_estimated_fairly, is_flagged_for_a_reason, points_no_higher_than_it_can,
  spans, spans_no_more,
}
import ./pursuit { handicap, lap_to_chase }
import ./setup { Setup }
import ./stages { ByStage, Stage, buoy_mark }
import ./survey { Leg, survey_all }

pub data Plan {
  entries: List<Entry>,
  legs: ByStage<Leg>,
  // In seconds. Everyone is charged this, since the fleet waits for its slowest boat.
  longest_trip_out: StageSeconds = 0,
  // In a pursuit, the seconds that a lap takes the boat that starts first. It's 0 with one start.
  chased_lap: StageSeconds = 0,
  laps: LapCount?,
}

pub fn plan(setup: Setup) -> Plan {
  // There's an answer for every setup.
  claim never panics
  claim terminates

  // A lap goes round the buoys.
  claim result.legs.lap.size == setup.buoys.size
  claim every index, leg in result.legs.lap {
    leg.from == buoy_mark(setup.buoys[index])
      and leg.to == buoy_mark(setup.buoys[(index + 1) % setup.buoys.size])
  }

  // The trip out goes through the waypoints to the first buoy, and the trip home is its reverse.
  claim result.legs.out.size == result.legs.home.size == setup.waypoints.size
  claim every index, leg in result.legs.out {
    back = result.legs.home[result.legs.home.size - 1 - index]
    leg.from.at == setup.waypoints[index]
      and leg.to.at == (setup.waypoints.get(index + 1) else setup.buoys[0].at)
      and back.from == leg.to
      and back.to == leg.from
  }

  // Every boat that's racing has an estimate for every leg.
  claim result.entries.map(entry => entry.boat) == setup.boats.filter(boat => boat.is_racing)
  claim every stage: Stage {
    every entry in result.entries { entry.passages.of(stage).size == result.legs.of(stage).size }
  }

  // No estimate has a boat sailing closer to the wind than it can.
  claim every stage: Stage {
    every entry in result.entries {
      points_no_higher_than_it_can(entry.passages.of(stage), entry.boat, setup.weather)
    }
  }

  // Each estimate takes its boat to the leg's end, at that boat's speeds and in the time it gives,
  // with its drift won back. A boat is refused a leg only if it has no way to do that.
  claim every stage: Stage {
    every entry in result.entries {
      helm = Helm(entry.boat, setup.weather)
      every index, leg in result.legs.of(stage) {
        is_estimated_fairly(entry.passages.of(stage)[index], helm, leg.from.at, leg.to.at)
      }
    }
  }

  // The longest trip out is that of a racing boat that can sail it, if any can.
  claim every entry in result.entries { (entry.seconds(:out) else 0) <= result.longest_trip_out }
  claim result.longest_trip_out == 0
    or any entry in result.entries { entry.seconds(:out) == result.longest_trip_out }

  // A pursuit chases the slowest racing boat that can get round, if any can.
  claim if setup.is_pursuit {
    every entry in result.entries { (entry.seconds(:lap) else 0) <= result.chased_lap }
  }

  claim result.chased_lap == 0
    or (setup.is_pursuit
      and any entry in result.entries { entry.seconds(:lap) == result.chased_lap })

  // The suggested laps fit every sailor's limit, and there's no suggestion only if none would.
  claim if result.laps is some(count) {
    count >= 1
      and every entry in result.entries { fits(count, result.pace(entry), setup.allowance) }
  }

  claim if result.laps is some(count) {
    any entry in result.entries { not fits(count + 1, result.pace(entry), setup.allowance) }
  }

  claim if result.laps is none and not result.entries.is_empty() {
    any entry in result.entries {
      every count: Int {
        count < 1 or not fits(count, result.pace(entry), setup.allowance)
      }
    }
  }

  // A leg's area spans every boat's zigzag and its drift, and any marked shallows in it are
  // flagged.
  claim every stage: Stage {
    every index, leg in result.legs.of(stage) {
      spans(leg, stage, index, result.entries, setup.weather) and flags_its_shallows(leg, setup.bay)
    }
  }

  // A flag means something: the area is no larger than that, and a hazard is at least close to it.
  claim every stage: Stage {
    every index, leg in result.legs.of(stage) {
      spans_no_more(leg, stage, index, result.entries, setup.weather)
        and is_flagged_for_a_reason(leg, setup.bay)
    }
  }

  entries = setup.boats.filter(boat => boat.is_racing).map(boat => enter(boat, setup))
  longest_trip_out = longest(entries, :out)
  chased_lap = lap_to_chase(entries, setup)
  paces = entries.map(entry => pace_of(entry, longest_trip_out, chased_lap))
  laps = suggest(paces, setup.allowance)
  prove if laps is some(count) {
    any entry in entries {
      not fits(count + 1, pace_of(entry, longest_trip_out, chased_lap), setup.allowance)
    }
  }

  legs = ByStage {
    out: survey_all(:out, entries, setup),
    lap: survey_all(:lap, entries, setup),
    home: survey_all(:home, entries, setup),
  }

  Plan { entries, legs, longest_trip_out, chased_lap, laps }
}

// The laps that times are given for. If no count fits, the page shows what one lap would take.
pub fn Plan.laps_shown(self) -> Int { @laps else 1 }

// A boat's own time round the laps that are shown, which is none if it can't get round.
pub fn Plan.race_seconds(self, entry: Entry) -> Int? { (try entry.seconds(:lap)) * @laps_shown() }

pub fn Plan.pace(self, entry: Entry) -> Pace { pace_of(entry, @longest_trip_out, @chased_lap) }

fn pace_of(entry: Entry, longest_trip_out: StageSeconds, chased_lap: StageSeconds) -> Pace {
  claim result.lap_seconds == entry.seconds(:lap)
    and result.limit_minutes == entry.boat.limit_minutes
  claim if entry.seconds(:out) is not none and entry.seconds(:home) is some(home) {
    result.trip_seconds is some(trips) and trips == longest_trip_out + home
  } else {
    result.trip_seconds is none
  }

  way_home = if entry.seconds(:out) is none { none } else { entry.seconds(:home) }
  Pace {
    lap_seconds: entry.seconds(:lap),
    trip_seconds: way_home.map(home => longest_trip_out + home),
    limit_minutes: entry.boat.limit_minutes,
    handicap: handicap(entry, chased_lap) else 0,
  }
}
