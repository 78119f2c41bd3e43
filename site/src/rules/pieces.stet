// The things that can be moved on the chart.
import ./bay { nearest_place }
import ./compass { turned }
import ./geometry { Vector, along }
import ./setup { Buoy, BuoyId, Setup }
import ./weather { Weather }

pub type Piece =
  | buoy(BuoyId)
  | waypoint(index: Int)
  | safety_boat
  | wind
  | current
  | jetty
  | shore(index: Int)
  | shoal(id: Int)
  | shoal_corner(id: Int, index: Int)

pub const rose_center = Vector { x: 905.0, y: 92.0 }

// The two handles are on different circles, so that neither can hide the other.
pub fn wind_handle(weather: Weather) -> Vector { rose_center.plus(along(weather.wind_from, 72.0)) }

pub fn current_handle(weather: Weather) -> Vector {
  rose_center.plus(along(weather.current_toward, 27.0))
}

// This is none if the piece is no longer there.
pub fn position(setup: Setup, piece: Piece) -> Vector? {
  match piece {
    :buoy(id) => setup.buoys.first_where(buoy => buoy.id == id)?.at.vector()
    :waypoint(index) => setup.waypoints.get(index)?.vector()
    :safety_boat => setup.safety_boat.station.vector()
    :wind => wind_handle(setup.weather)
    :current => current_handle(setup.weather)
    :jetty => setup.bay.jetty.vector()
    :shore(index) => setup.bay.shore.get(index)?.vector()
    :shoal(id) => setup.bay.shoal(id)?.middle()
    :shoal_corner(id, index) => (try setup.bay.shoal(id)).corners.get(index)?.vector()
  }
}

// A piece stops at the chart's edge.
pub fn move(edit setup: Setup, piece: Piece, to: Vector) {
  if position(setup, piece) is none { return }
  place = nearest_place(to)
  match piece {
    :buoy(id) => setup.buoys =
      setup.buoys.map(buoy => if buoy.id == id { Buoy { id, at: place } } else { buoy })
    :waypoint(index) => setup.waypoints[index] = place
    :safety_boat => setup.safety_boat.station = place
    :wind => setup.weather.wind_from = to.minus(rose_center).bearing()
    :current => setup.weather.current_toward = to.minus(rose_center).bearing()
    :jetty => setup.bay.jetty = place
    :shore(index) => setup.bay.shore[index] = place
    :shoal(id) => setup.bay.change_shoal(id, shoal => shoal.move_to(to))
    :shoal_corner(id, index) => setup.bay.change_shoal(id, shoal => shoal.corners[index] = place)
  }
}

// What an arrow key does. An arrow on the rose turns by a degree for each meter of the step, and
// goes clockwise for a step up or to the right.
pub fn nudge(edit setup: Setup, piece: Piece, step: Vector) {
  degrees = (step.x - step.y).round().to_int_clamped()
  match piece {
    :wind => setup.weather.wind_from = turned(setup.weather.wind_from, degrees)
    :current => setup.weather.current_toward = turned(setup.weather.current_toward, degrees)
    else => if position(setup, piece) is some(from) { move(edit setup, piece, from.plus(step)) }
  }
}
