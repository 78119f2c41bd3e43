// Where boats on one leg meet boats on another.
import ./compass { Angle, Bearing, angle_between }
import ./geometry { Vector, along }
import ./hull { hull, overlap }
import ./patch { Patch }
import ./plan { Plan }
import ./survey { Leg }

// Streams oppose each other if their tracks are at least this many degrees apart.
const head_on = 135

// Legs that don't share a buoy should be clear of each other, so a smaller angle counts there.
const crossing = 45

// Boats are bound to be close while they round a buoy, so a zone within this many meters of one
// doesn't count.
const rounding_zone = 60.0

// `zone` is the water that the two legs share.
pub data Meeting { first: Leg, second: Leg, zone: List<Vector> }

pub fn meetings(race: Plan) -> List<Meeting> {
  var found = List<Meeting>()
  for first in 0..race.legs.lap.size {
    for second in first + 1..race.legs.lap.size {
      if meeting(race, first, second) is some(met) { found.push(met) }
    }
  }

  found
}

fn meeting(race: Plan, first_index: Int, second_index: Int) -> Meeting? {
  (first, second) = (race.legs.lap[first_index], race.legs.lap[second_index])
  shared_buoys = [first.from, first.to].filter(buoy => buoy == second.from or buoy == second.to)
  angle = widest_angle(directions(race, first_index), directions(race, second_index))
  if angle < (if shared_buoys.is_empty() { crossing } else { head_on }) { return none }

  zone = overlap(polygon(first.area), polygon(second.area))
  is_at_a_buoy = shared_buoys.any(buoy => {
    zone.all(corner => corner.minus(buoy.at.vector()).length() <= rounding_zone)
  })

  if zone.size < 3 or is_at_a_buoy { return none }
  Meeting { first, second, zone }
}

// The direction of a leg, and of every track over the ground that's sailed on it.
fn directions(race: Plan, index: Int) -> List<Bearing> {
  var found: List<Bearing> = [race.legs.lap[index].bearing()]
  for entry in race.entries {
    passage = entry.passages.lap[index] else continue
    for board in passage.boards() {
      if board.run.length() >= 1.0 { found.push(board.run.bearing()) }
    }
  }

  Set.of(found).keys()
}

fn widest_angle(one: [Bearing], other: [Bearing]) -> Angle {
  one.flat_map(from => other.map(to => angle_between(from, to))).max() else 0
}

// A patch's outline to within a meter, with straight sides in place of its arcs.
fn polygon(patch: Patch) -> List<Vector> {
  offsets = List.filled_by(12, step => along(step * 30, F64(patch.reach)))
  around = hull(patch.corners).flat_map(corner => {
    offsets.filter_map(offset => corner.vector().plus(offset).point())
  })

  hull(around).map(corner => corner.vector())
}
