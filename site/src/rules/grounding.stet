// The harm that a flag is there to prevent: a boat ends up on the shallows with no warning. It's
// told from where each boat may be, and owes nothing to the rule for an area. Nothing here runs.
import ./bay { foreshore_patches }
import ./drift { Drift, drift_in_a_turn, drifts_to, spans_with_drift }
import ./geometry { Point }
import ./patch { Patch }
import ./patch_proof { Spot, blend, covers, share_water }
import ./plan { plan, sea_room }
import ./setup { Setup }
import ./stages { Stage }

// A leg is flagged if a boat that sails it could drift onto a shoal, or the shore's shallows, in
// one turn anywhere on it.
pub proof fn no_boat_drifts_aground_unflagged(setup: Setup, stage: Stage, shallows: Patch) {
  require (any shoal in setup.bay.shoals {
    shallows == Patch { corners: shoal.corners, reach: shoal.reach }
  }) or foreshore_patches(setup.bay.coastline()).has(shallows)

  spec race = plan(setup)
  claim every index, leg in race.legs_of(stage) {
    every entry in race.entries {
      if entry.passages_of(stage)[index] is some(passage) {
        places = [leg.from.at, leg.to.at] + passage.corners
        if could_drift_onto(shallows, places, drift_in_a_turn(entry.boat, setup.weather)) {
          leg.is_flagged()
        }
      }
    }
  }
}

// A boat begins its turn at a blend of the places, and has made `part / spot.scale` of its drift
// when it's within its sea room of a spot on the shallows.
spec fn could_drift_onto(shallows: Patch, places: [Point], drift: Drift) -> Bool {
  any spot: Spot, in_shallows: List<Int>, weights: List<Int>, part: Int {
    covers(shallows, in_shallows, spot) and drifts_near(spot, places, weights, drift, part)
  }
}

spec fn drifts_near(spot: Spot, places: [Point], weights: [Int], drift: Drift, part: Int) -> Bool {
  start = blend(places, weights)
  (east, south) = (spot.x - start.x - part * drift.x, spot.y - start.y - part * drift.y)
  room = sea_room * spot.scale
  0 <= part <= start.scale == spot.scale and east * east + south * south <= room * room
}
