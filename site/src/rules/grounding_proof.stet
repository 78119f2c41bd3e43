// The harm that a flag is there to prevent: a boat ends up on the shallows with no warning. It's
// told from where each boat may be, and owes nothing to the rule for an area. Nothing here runs.
import ./bay { foreshore_patches }
import ./drift { Drift, drift_in_a_turn, drifts_to, spans_with_drift }
import ./geometry { Point }
import ./patch { Patch }
import ./patch_proof { Spot, Weights, blend, covers, share_water }
import ./plan { plan }
import ./setup { Setup }
import ./stages { Stage }
import ./survey { sea_room }

// A leg is flagged if a boat that sails it could drift onto a shoal, or the shore's shallows, in
// one turn anywhere on it.
pub proof fn no_boat_drifts_aground_unflagged(setup: Setup, stage: Stage, shallows: Patch) {
  require (any shoal in setup.bay.shoals {
    shallows == Patch { corners: shoal.corners, reach: shoal.reach }
  }) or foreshore_patches(setup.bay.coastline()).has(shallows)

  spec race = plan(setup)
  claim every index, leg in race.legs.of(stage) {
    every entry in race.entries {
      if entry.passages.of(stage)[index] is some(passage) {
        places = [leg.from.at, leg.to.at] + passage.corners
        if could_drift_onto(shallows, places, drift_in_a_turn(entry.boat, setup.weather)) {
          leg.is_flagged()
        }
      }
    }
  }

  prove every index, leg in race.legs.of(stage) {
    every entry in race.entries {
      if entry.passages.of(stage)[index] is some(passage) {
        places = [leg.from.at, leg.to.at] + passage.corners
        leg.area.reach == sea_room
          and spans_with_drift(leg.area.corners, places, drift_in_a_turn(entry.boat, setup.weather))
      }
    }
  }

  prove every leg in race.legs.of(stage) {
    if share_water(leg.area, shallows) { leg.is_flagged() }
  }

  prove every area: Patch, places: List<Point>, drift: Drift {
    if area.reach == sea_room
        and spans_with_drift(area.corners, places, drift)
        and could_drift_onto(shallows, places, drift) {
      share_water(area, shallows)
    }
  } by {
    a_drift_stays_in_the_area(area, places, drift, shallows)
  }
}

// A boat begins its turn at a blend of the places, and has made `part / spot.scale` of its drift
// when it's within its sea room of a spot on the shallows.
spec fn could_drift_onto(shallows: Patch, places: [Point], drift: Drift) -> Bool {
  any spot: Spot, in_shallows: Weights, weights: List<Int>, part: Int {
    covers(shallows, in_shallows.list, spot) and drifts_near(spot, places, weights, drift, part)
  }
}

spec fn drifts_near(spot: Spot, places: [Point], weights: [Int], drift: Drift, part: Int) -> Bool {
  start = blend(places, weights)
  (east, south) = (spot.x - start.x - part * drift.x, spot.y - start.y - part * drift.y)
  room = sea_room * spot.scale
  0 <= part <= start.scale == spot.scale and east * east + south * south <= room * room
}

proof fn a_drift_stays_in_the_area(area: Patch, places: [Point], drift: Drift, shallows: Patch) {
  claim if area.reach == sea_room
      and spans_with_drift(area.corners, places, drift)
      and could_drift_onto(shallows, places, drift) {
    share_water(area, shallows)
  }

  if area.reach != sea_room or not spans_with_drift(area.corners, places, drift) { return }
  prove every spot: Spot, in_shallows: Weights, weights: List<Int>, part: Int {
    if covers(shallows, in_shallows.list, spot)
        and drifts_near(spot, places, weights, drift, part) {
      share_water(area, shallows)
    }
  } by {
    if covers(shallows, in_shallows.list, spot)
        and drifts_near(spot, places, weights, drift, part) {
      spec in_area = Weights { list: drifted_weights(area.corners, places, weights, drift, part) }
      prove covers(area, in_area.list, spot)
    }
  }
}

// A boat that's partway through its drift is at a blend of the area's corners. `part` of the
// places' weight goes to where they drift to, and the rest stays with them.
spec fn drifted_weights(
  corners: [Point],
  places: [Point],
  weights: [Int],
  drift: Drift,
  part: Int,
) -> [Int] {
  claim if spans_with_drift(corners, places, drift) and 0 <= part <= blend(places, weights).scale {
    start = blend(places, weights)
    blend(corners, result)
      == Spot { x: start.x + part * drift.x, y: start.y + part * drift.y, scale: start.scale }
  }

  if places.is_empty() or weights.is_empty() { return [] }
  end = corners.first_where(corner => drifts_to(places[0], drift, corner)) else return []
  weight = max(weights[0], 0)
  moved = min(part, weight)
  rest = drifted_weights(corners, places[1..], weights[1..], drift, part - moved)
  prove if spans_with_drift(corners, places, drift) {
    spans_with_drift(corners, places[1..], drift) and corners.has(places[0])
  }

  prove corners.has(end) and drifts_to(places[0], drift, end)
  prove blend(places[1..], weights[1..]).scale >= 0
  prove (weight - moved) * places[0].x + moved * end.x + (part - moved) * drift.x
    == weight * places[0].x + part * drift.x
  prove (weight - moved) * places[0].y + moved * end.y + (part - moved) * drift.y
    == weight * places[0].y + part * drift.y
  with_weight(corners, with_weight(corners, rest, places[0], weight - moved), end, moved)
}

// The weights, with `extra` more on the corner that's at `place`.
spec fn with_weight(corners: [Point], weights: [Int], place: Point, extra: Int) -> [Int] {
  claim if corners.has(place) and extra >= 0 {
    before = blend(corners, weights)
    blend(corners, result) == Spot {
      x: before.x + extra * place.x,
      y: before.y + extra * place.y,
      scale: before.scale + extra,
    }
  }

  if corners.is_empty() { return [] }
  own = max(weights.first() else 0, 0)
  rest = weights[min(weights.size, 1)..]
  if corners[0] == place {
    [own + extra] + rest
  } else {
    [own] + with_weight(corners[1..], rest, place, extra)
  }
}
