// A sailor, and how their boat performs.
import json { Json }
import ./compass { Angle }
import ./knots { Knots, to_float }

pub const slowest_turn_seconds = 120
pub const longest_limit_minutes = 8 * 60
pub const longest_limit_seconds = longest_limit_minutes * 60

pub type BoatSpeed = Knots where 0.1 <= it <= 20.0
pub type ClosestAngle = Int where 25 <= it <= 85
pub type TurnSeconds = Int where 0 <= it <= slowest_turn_seconds
pub type TimeLimit = Int where 1 <= it <= longest_limit_minutes

// The wind that a boat's speeds are given for.
pub const reference_wind = 10.0

// A stronger wind adds no more than this, since a small hull soon reaches its top speed.
const greatest_gain = 1.2

// A boat's speeds through the water at its closest angle to the wind, and at 90°, 135° and 180°.
pub data Polar {
  closest_angle: ClosestAngle,
  close_hauled: BoatSpeed,
  beam_reach: BoatSpeed,
  broad_reach: BoatSpeed,
  run: BoatSpeed,
}

pub Polar is Json

pub data Boat {
  key id: Int,
  sailor: Text,
  model: Text,
  polar: Polar,
  // The time that is lost in each tack, gybe or rounding of a buoy.
  turn_seconds: TurnSeconds,
  limit_minutes: TimeLimit,
  is_racing: Bool = true,
}

pub Boat is Json

// Which of the page's eight colors stands for this boat.
pub fn Boat.color(self) -> Int { @id.floor_mod(8) }

// The speed in the reference wind, which changes evenly between the angles that were entered.
pub fn Polar.knots_at(self, angle: Angle) -> F64 {
  if angle < @closest_angle { return 0.0 }
  if angle <= 90 {
    return between(angle, (@closest_angle, @close_hauled), (90, @beam_reach))
  }

  if angle <= 135 {
    return between(angle, (90, @beam_reach), (135, @broad_reach))
  }

  between(angle, (135, @broad_reach), (180, @run))
}

fn between(angle: Angle, low: (Int, Knots), high: (Int, Knots)) -> F64 {
  share = F64(angle - low.0) / F64(high.0 - low.0)
  to_float(low.1) + (to_float(high.1) - to_float(low.1)) * share
}

// The speed in a wind of this strength. The square root alone would have a boat outrun a light air,
// so it's held to the wind's speed, or to the multiple of that which was entered, if that's more.
pub fn Polar.knots_in(self, wind_knots: F64, angle: Angle) -> F64 {
  entered = @knots_at(angle)
  min(entered * wind_factor(wind_knots), wind_knots * max(entered / reference_wind, 1.0))
}

// What a boat's speeds are multiplied by in a wind of this strength.
fn wind_factor(wind_knots: F64) -> F64 { min((wind_knots / reference_wind).sqrt(), greatest_gain) }

test "speed changes evenly between the angles that were entered" {
  polar = Polar {
    closest_angle: 50,
    close_hauled: 2.0,
    beam_reach: 4.0,
    broad_reach: 3.0,
    run: 1.5,
  }

  angles: List<Angle> = [49, 50, 70, 90, 99, 135, 150, 180]
  expect angles.map(angle => polar.knots_at(angle).to_fixed(1)).join(" ")
    == "0.0 2.0 3.0 4.0 3.8 3.0 2.5 1.5"
}

test "in light air, a boat beats the wind by no more than it was entered as doing" {
  polar = Polar {
    closest_angle: 50,
    close_hauled: 2.0,
    beam_reach: 15.0,
    broad_reach: 6.0,
    run: 4.0,
  }

  angles: List<Angle> = [50, 90, 135, 180]
  expect angles.map(angle => polar.knots_in(0.9, angle).to_fixed(2)).join(" ")
    == "0.60 1.35 0.90 0.90"
  expect angles.all(angle => polar.knots_in(10.0, angle) == polar.knots_at(angle))
}

expect wind_factor(0.0) == 0.0 and wind_factor(2.5) == 0.5 and wind_factor(10.0) == 1.0
expect wind_factor(30.0) == 1.2
