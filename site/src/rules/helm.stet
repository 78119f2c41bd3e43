// The headings that one boat can hold in one weather, and where each of them takes it.
import ./boat { Boat, ClosestAngle, TurnSeconds }
import ./compass { Bearing, angle_between, turned }
import ./geometry { Vector, along }
import ./knots { meters_a_second_per_knot }
import ./weather { Weather }

pub type Helm {
  pub readonly closest_angle: ClosestAngle,
  pub readonly turn_seconds: TurnSeconds,
  pub readonly wind_from: Bearing,
  pub readonly breeze_from: Bearing,
  breeze_next_nearest: Bearing,
  // The velocity through the water on each heading, and the water's own, in meters a second.
  velocities: List<Vector>,
  pub readonly current: Vector,
}
  claim @velocities.size == 360

// A heading on each tack. On starboard tack, the wind comes from the boat's right.
pub data Tacks { starboard: Bearing, port: Bearing }

// To the left of the breeze, or to the right.
type Side = Int where it == -1 or it == 1

// The rule for a heading. A current makes the wind that a boat feels differ from the one that the
// coach measured, and a heading has to be far enough from both. For the one that's felt, that means
// from the whole degree on each side of it.
pub spec fn is_sailable(heading: Bearing, boat: Boat, weather: Weather) -> Bool {
  angle_between(heading, weather.wind_from) >= boat.polar.closest_angle
    and angle_between(heading, weather.breeze().from) >= boat.polar.closest_angle
    and angle_between(heading, weather.breeze().next_nearest) >= boat.polar.closest_angle
}

// A boat's velocity over the ground is its own, in the wind that it feels, and the current's.
pub spec fn ground_velocity(heading: Bearing, boat: Boat, weather: Weather) -> Vector {
  breeze = weather.breeze()
  knots = boat.polar.knots_in(breeze.knots, angle_between(heading, breeze.from))
  along(heading, knots * meters_a_second_per_knot)
    .plus(weather.current().times(meters_a_second_per_knot))
}

pub fn Helm.new(boat: Boat, weather: Weather) -> Helm {
  claim never panics
  claim every heading: Bearing {
    result.can_hold(heading) == is_sailable(heading, boat, weather)
      and identical(result.made_good(heading), ground_velocity(heading, boat, weather))
  }

  claim result.turn_seconds == boat.turn_seconds
  claim identical(result.current, weather.current().times(meters_a_second_per_knot))

  breeze = weather.breeze()
  Helm {
    closest_angle: boat.polar.closest_angle,
    turn_seconds: boat.turn_seconds,
    wind_from: weather.wind_from,
    breeze_from: breeze.from,
    breeze_next_nearest: breeze.next_nearest,
    velocities: List.filled_by(360, heading => {
      knots = boat.polar.knots_in(breeze.knots, angle_between(heading, breeze.from))
      along(heading, knots * meters_a_second_per_knot)
    }),
    current: weather.current().times(meters_a_second_per_knot),
  }
}

pub fn Helm.can_hold(self, heading: Bearing) -> Bool {
  off_the_breeze =
    min(angle_between(heading, @breeze_from), angle_between(heading, @breeze_next_nearest))
  min(angle_between(heading, @wind_from), off_the_breeze) >= @closest_angle
}

// The velocity over the ground, in meters a second.
pub fn Helm.made_good(self, heading: Bearing) -> Vector { @velocities[heading].plus(@current) }

// The headings on which the boat gains the most toward `goal`, which is straight up or down the
// breeze. The current adds the same to every heading, so it has no say in which are best.
pub fn Helm.best_tacks(self, goal: Bearing) -> Tacks? {
  claim (result is not none) == (@can_hold_one(-1) and @can_hold_one(1))

  Tacks { starboard: try @best_heading(goal, -1), port: try @best_heading(goal, 1) }
}

spec fn Helm.can_hold_one(self, side: Side) -> Bool {
  any angle in 0..=180 { @can_hold(turned(@breeze_from, side * angle)) }
}

fn Helm.best_heading(self, goal: Bearing, side: Side) -> Bearing? {
  claim (result is not none) == @can_hold_one(side)
  claim if result is some(best) {
    @can_hold(best) and any angle in 0..=180 { best == turned(@breeze_from, side * angle) }
  }

  direction = along(goal, 1.0)
  headings = List.filled_by(181, angle => turned(@breeze_from, side * angle))
  headings
    .filter(heading => @can_hold(heading))
    .max_by(heading => @velocities[heading].dot(direction))
}
