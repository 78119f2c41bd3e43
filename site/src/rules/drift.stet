// Where the current carries a boat while it's stopped in a turn.
import ./boat { Boat, slowest_turn_seconds }
import ./geometry { Point, Vector, point }
import ./knots { meters_a_second_per_knot, to_float }
import ./weather { Weather, strongest_current }

const fastest_drift = to_float(strongest_current) * meters_a_second_per_knot

// The meters that the strongest current runs in the slowest turn, rounded up.
const longest_drift = (fastest_drift * F64(slowest_turn_seconds)).ceil().to_int_clamped()

// Meters to the east and to the south.
pub type Drift = Point
  where -longest_drift <= it.x <= longest_drift and -longest_drift <= it.y <= longest_drift

// The current's run in the boat's turning time, to the nearest meter each way.
pub fn drift_in_a_turn(boat: Boat, weather: Weather) -> Drift {
  claim never panics
  claim result.is_nearest_to(
    weather.current().times(meters_a_second_per_knot).times(F64(boat.turn_seconds))
  )

  nearest_drift(weather.current().times(meters_a_second_per_knot).times(F64(boat.turn_seconds)))
}

fn nearest_drift(run: Vector) -> Drift {
  proved require run.is_within(F64(longest_drift))
  claim never panics
  claim result.is_nearest_to(run)

  run.point() else panic("a drift is far short of the horizon")
}

pub fn drifted(places: [Point], drift: Drift) -> List<Point> {
  proved require every place in places { place.is_in_sight() }
  claim result.size == places.size
  claim every index, place in places { drifts_to(place, drift, result[index]) }

  places.map(place => point(place.x + drift.x, place.y + drift.y))
}

pub spec fn drifts_to(start: Point, drift: Drift, end: Point) -> Bool {
  end.x == start.x + drift.x and end.y == start.y + drift.y
}

// Whether the corners include each of the places, and where the drift would take it.
pub spec fn spans_with_drift(corners: [Point], places: [Point], drift: Drift) -> Bool {
  every place in places {
    corners.has(place) and any corner in corners { drifts_to(place, drift, corner) }
  }
}
