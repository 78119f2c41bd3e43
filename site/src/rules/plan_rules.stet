// What has to be true of a plan, beginning with the page's three rules. Nothing in this file runs.
import ./bay { Bay, foreshore_patches, is_afloat, is_on_chart }
import ./boat { Boat }
import ./drift { drift_in_a_turn, drifts_to, spans_with_drift }
import ./entry { Entry }
import ./geometry { Point }
import ./helm { Helm, is_sailable }
import ./laps { fits }
import ./passage { Passage }
import ./passage_rules { adds_up, is_out_of_reach }
import ./patch { Patch }
import ./patch_proof { lie_apart, share_water }
import ./plan { Plan }
import ./setup { Setup }
import ./stages { Stage, buoy_mark }
import ./survey { Leg, sea_room }
import ./weather { Weather }

// Rule 1. No estimate has a boat sailing closer to the wind than it can.
pub spec fn keeps_every_boat_off_the_wind(race: Plan, setup: Setup) -> Bool {
  every stage: Stage {
    every entry in race.entries {
      points_no_higher_than_it_can(entry.passages.of(stage), entry.boat, setup.weather)
    }
  }
}

// Rule 2. The suggested laps fit every sailor's limit, and one more wouldn't. With anyone racing,
// there's no suggestion only if no count would fit.
pub spec fn suggests_the_most_laps_that_fit(race: Plan, setup: Setup) -> Bool {
  if race.laps is some(count) {
    count >= 1
      and (every entry in race.entries { fits(count, race.pace(entry), setup.allowance) })
      and (any entry in race.entries { not fits(count + 1, race.pace(entry), setup.allowance) })
  } else {
    race.entries.is_empty() or any entry in race.entries {
      every count: Int {
        count < 1 or not fits(count, race.pace(entry), setup.allowance)
      }
    }
  }
}

// Rule 3. A leg's area spans every boat's zigzag and its drift, and any shallows in it are flagged.
pub spec fn flags_every_leg_over_shallows(race: Plan, setup: Setup) -> Bool {
  every stage: Stage {
    every index, leg in race.legs.of(stage) {
      spans(leg, stage, index, race.entries, setup.weather) and flags_its_shallows(leg, setup.bay)
    }
  }
}

pub spec fn goes_round_the_buoys(race: Plan, setup: Setup) -> Bool {
  race.legs.lap.size == setup.buoys.size and every index, leg in race.legs.lap {
    leg.from == buoy_mark(setup.buoys[index])
      and leg.to == buoy_mark(setup.buoys[(index + 1) % setup.buoys.size])
  }
}

// The trip out goes through the waypoints to the first buoy, and the trip home is its reverse.
pub spec fn follows_the_route(race: Plan, setup: Setup) -> Bool {
  (out, home) = (race.legs.out, race.legs.home)
  out.size == home.size == setup.waypoints.size and every index, leg in out {
    back = home[home.size - 1 - index]
    leg.from.at == setup.waypoints[index]
      and leg.to.at == (setup.waypoints.get(index + 1) else setup.buoys[0].at)
      and back.from == leg.to
      and back.to == leg.from
  }
}

// Every boat that's racing has an estimate for every leg. Each takes its boat to the leg's end, at
// that boat's speeds and in the time it gives, with its drift won back. A boat is refused a leg
// only if it has no way to do that.
pub spec fn estimates_every_boat_fairly(race: Plan, setup: Setup) -> Bool {
  race.entries.map(entry => entry.boat) == setup.boats.filter(boat => boat.is_racing)
    and every stage: Stage {
      every entry in race.entries {
        (passages, legs) = (entry.passages.of(stage), race.legs.of(stage))
        helm = Helm(entry.boat, setup.weather)
        passages.size == legs.size and every index, leg in legs {
          is_estimated_fairly(passages[index], helm, leg.from.at, leg.to.at)
        }
      }
    }
}

// The fleet waits for the slowest boat that can sail out, and a pursuit chases the slowest that can
// get round.
pub spec fn waits_for_the_slowest(race: Plan, setup: Setup) -> Bool {
  is_longest(race.longest_trip_out, :out, race.entries)
    and (if setup.is_pursuit {
      is_longest(race.chased_lap, :lap, race.entries)
    } else {
      race.chased_lap == 0
    })
}

// No boat takes longer over the stage, and some boat takes just that long, unless it's 0.
spec fn is_longest(seconds: Int, stage: Stage, entries: [Entry]) -> Bool {
  (every entry in entries { (entry.seconds(stage) else 0) <= seconds })
    and (seconds == 0 or any entry in entries { entry.seconds(stage) == seconds })
}

// An area is no larger than rule 3 needs, and a leg that's flagged has a hazard at least close by.
pub spec fn flags_only_for_a_reason(race: Plan, setup: Setup) -> Bool {
  every stage: Stage {
    every index, leg in race.legs.of(stage) {
      spans_no_more(leg, stage, index, race.entries, setup.weather)
        and is_flagged_for_a_reason(leg, setup.bay)
    }
  }
}

pub spec fn points_no_higher_than_it_can(
  passages: [Passage?],
  boat: Boat,
  weather: Weather,
) -> Bool {
  every found in passages {
    if found is some(passage) {
      is_sailable(passage.first.heading, boat, weather)
        and is_sailable(passage.second.heading, boat, weather)
    }
  }
}

pub spec fn is_estimated_fairly(found: Passage?, helm: Helm, from: Point, to: Point) -> Bool {
  match found {
    some(passage) => adds_up(passage, helm, from, to)
    none => is_out_of_reach(helm, from, to)
  }
}

pub spec fn spans(leg: Leg, stage: Stage, index: Int, entries: [Entry], weather: Weather) -> Bool {
  opaque

  leg.area.corners.has(leg.from.at) and leg.area.corners.has(leg.to.at) and every entry in entries {
    if entry.passages.of(stage).get(index) is some(some(passage)) {
      drift = drift_in_a_turn(entry.boat, weather)
      spans_with_drift(leg.area.corners, [leg.from.at, leg.to.at] + passage.corners, drift)
    }
  }
}

pub spec fn spans_no_more(
  leg: Leg,
  stage: Stage,
  index: Int,
  entries: [Entry],
  weather: Weather,
) -> Bool {
  opaque

  leg.area.reach == sea_room and every corner in leg.area.corners {
    corner == leg.from.at or corner == leg.to.at or any entry in entries {
      entry.passages.of(stage).get(index) is some(some(passage))
        and any place in [leg.from.at, leg.to.at] + passage.corners {
          corner == place or drifts_to(place, drift_in_a_turn(entry.boat, weather), corner)
        }
    }
  }
}

pub spec fn flags_its_shallows(leg: Leg, bay: Bay) -> Bool {
  flags_shoals = every shoal in bay.shoals {
    if share_water(leg.area, Patch { corners: shoal.corners, reach: shoal.reach }) {
      leg.is_flagged() and leg.hazards.shoals.has(shoal)
    }
  }

  flags_shore = every strip in foreshore_patches(bay.coastline()) {
    if share_water(leg.area, strip) { leg.is_flagged() and leg.hazards.meets_shore }
  }

  flags_shoals and flags_shore and (if is_out_of_bounds(leg, bay) { leg.is_flagged() })
}

spec fn is_out_of_bounds(leg: Leg, bay: Bay) -> Bool {
  not is_afloat(leg.from.at, bay.coastline())
    or any corner in leg.area.corners { not is_on_chart(corner) }
}

pub spec fn is_flagged_for_a_reason(leg: Leg, bay: Bay) -> Bool {
  names_only_near_shoals = every shoal in leg.hazards.shoals {
    bay.shoals.has(shoal)
      and not lie_apart(leg.area, Patch { corners: shoal.corners, reach: shoal.reach })
  }

  is_near_the_shore = any strip in foreshore_patches(bay.coastline()) {
    not lie_apart(leg.area, strip)
  }

  has_a_reason =
    not leg.hazards.shoals.is_empty() or is_near_the_shore or is_out_of_bounds(leg, bay)
  names_only_near_shoals and (has_a_reason or not leg.is_flagged())
}
