// The wind and the current, which are taken to be the same all over the bay.
import json { Json }
import ./compass { Bearing, turned }
import ./geometry { Vector, along }
import ./knots { Knots, to_float }

pub const strongest_current: Knots = 6.0

pub type WindSpeed = Int where 0 <= it <= 40
pub type CurrentSpeed = Knots where 0.0 <= it <= strongest_current

// As sailors do, this names a wind for where it comes from and a current for where it goes. The
// wind is as it's measured from the shore or at anchor.
pub data Weather {
  wind_from: Bearing,
  wind_knots: WindSpeed,
  current_toward: Bearing = 0,
  current_knots: CurrentSpeed = 0.0,
}

pub Weather is Json

// `from` is to the nearest degree, and the exact direction lies between that and `next_nearest`.
// They're the same if it falls on a whole degree.
pub data Breeze { from: Bearing, next_nearest: Bearing, knots: F64 }

// The current's velocity, in knots.
pub fn Weather.current(self) -> Vector {
  claim result.is_within(to_float(strongest_current))

  // The prover can't follow a sine, but it can try every current.
  prove every bearing in 0..360 {
    every tenths in 0..=strongest_current.units {
      along(bearing, F64(tenths) / 10.0).is_within(to_float(strongest_current))
    }
  }

  along(@current_toward, to_float(@current_knots))
}

// The wind over the moving water, which is what drives a boat. Being carried along by the current
// feels like an extra wind from the direction that it flows toward.
pub fn Weather.breeze(self) -> Breeze {
  upwind = along(@wind_from, F64(@wind_knots)).plus(@current())
  knots = upwind.length()
  if knots < 0.05 {
    return Breeze { from: @wind_from, next_nearest: @wind_from, knots: 0.0 }
  }

  from = upwind.bearing()

  // Floating point can leave a breeze that's on a whole degree a hair to one side.
  to_the_right = along(from, 1.0).cross(upwind) / knots
  step = if to_the_right > 1e-11 { 1 } else if to_the_right < -1e-11 { -1 } else { 0 }
  Breeze { from, next_nearest: turned(from, step), knots }
}

test "a current across the wind shifts the breeze toward where it flows" {
  breeze = Weather { wind_from: 0, wind_knots: 4, current_toward: 90, current_knots: 3.0 }.breeze()
  expect breeze.from == 37 and breeze.next_nearest == 36 and breeze.knots.is_near(5.0, 1e-9)
}

test "a boat that drifts as fast as the wind feels none" {
  breeze =
    Weather { wind_from: 20, wind_knots: 2, current_toward: 200, current_knots: 2.0 }.breeze()
  expect breeze == Breeze { from: 20, next_nearest: 20, knots: 0.0 }
}
