// What has to be true of a plan. Nothing in this file runs.
import ./bay { Bay, foreshore_patches, is_afloat, is_on_chart }
import ./boat { Boat }
import ./drift { drift_in_a_turn, drifts_to, spans_with_drift }
import ./entry { Entry }
import ./geometry { Point }
import ./helm { Helm, is_sailable }
import ./passage { Passage }
import ./passage_rules { adds_up, is_out_of_reach }
import ./patch { Patch }
import ./patch_proof { lie_apart, share_water }
import ./stages { Stage }
import ./survey { Leg, sea_room }
import ./weather { Weather }

pub spec fn points_no_higher_than_it_can(
  passages: [Passage?],
  boat: Boat,
  weather: Weather,
) -> Bool {
  every found in passages {
    if found is some(passage) {
      is_sailable(passage.first.heading, boat, weather)
        and is_sailable(passage.second.heading, boat, weather)
    }
  }
}

pub spec fn is_estimated_fairly(found: Passage?, helm: Helm, from: Point, to: Point) -> Bool {
  match found {
    some(passage) => adds_up(passage, helm, from, to)
    none => is_out_of_reach(helm, from, to)
  }
}

pub spec fn spans(leg: Leg, stage: Stage, index: Int, entries: [Entry], weather: Weather) -> Bool {
  opaque

  leg.area.corners.has(leg.from.at) and leg.area.corners.has(leg.to.at) and every entry in entries {
    if entry.passages.of(stage).get(index) is some(some(passage)) {
      drift = drift_in_a_turn(entry.boat, weather)
      spans_with_drift(leg.area.corners, [leg.from.at, leg.to.at] + passage.corners, drift)
    }
  }
}

pub spec fn spans_no_more(
  leg: Leg,
  stage: Stage,
  index: Int,
  entries: [Entry],
  weather: Weather,
) -> Bool {
  opaque

  leg.area.reach == sea_room and every corner in leg.area.corners {
    corner == leg.from.at or corner == leg.to.at or any entry in entries {
      entry.passages.of(stage).get(index) is some(some(passage))
        and any place in [leg.from.at, leg.to.at] + passage.corners {
          corner == place or drifts_to(place, drift_in_a_turn(entry.boat, weather), corner)
        }
    }
  }
}

pub spec fn flags_its_shallows(leg: Leg, bay: Bay) -> Bool {
  flags_shoals = every shoal in bay.shoals {
    if share_water(leg.area, Patch { corners: shoal.corners, reach: shoal.reach }) {
      leg.is_flagged() and leg.hazards.shoals.has(shoal)
    }
  }

  flags_shore = every strip in foreshore_patches(bay.coastline()) {
    if share_water(leg.area, strip) { leg.is_flagged() and leg.hazards.meets_shore }
  }

  flags_shoals and flags_shore and (if is_out_of_bounds(leg, bay) { leg.is_flagged() })
}

spec fn is_out_of_bounds(leg: Leg, bay: Bay) -> Bool {
  not is_afloat(leg.from.at, bay.coastline())
    or any corner in leg.area.corners { not is_on_chart(corner) }
}

pub spec fn is_flagged_for_a_reason(leg: Leg, bay: Bay) -> Bool {
  names_only_near_shoals = every shoal in leg.hazards.shoals {
    bay.shoals.has(shoal)
      and not lie_apart(leg.area, Patch { corners: shoal.corners, reach: shoal.reach })
  }

  is_near_the_shore = any strip in foreshore_patches(bay.coastline()) {
    not lie_apart(leg.area, strip)
  }

  has_a_reason =
    not leg.hazards.shoals.is_empty() or is_near_the_shore or is_out_of_bounds(leg, bay)
  names_only_near_shoals and (has_a_reason or not leg.is_flagged())
}
