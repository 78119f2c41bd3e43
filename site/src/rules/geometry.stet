// Places and movements on the chart. As on a screen, x grows to the east and y to the south.
import json { Json }
import ./compass { Bearing }

// No boat is sent farther than this, which is far beyond the chart's edge.
pub const horizon = 100_000

// Places are in whole meters, so that proofs about them are exact. This bound keeps their products
// from overflowing, and leaves room for a boat on the horizon to drift.
pub type Coordinate = Int where -2 * horizon <= it <= 2 * horizon

pub data Point { x: Coordinate, y: Coordinate }
pub Point is Json

// A distance in meters, or a velocity, with its direction.
pub data Vector { x: F64, y: F64 }

pub fn point(x: Coordinate, y: Coordinate) -> Point { Point { x, y } }

pub fn Point.vector(self) -> Vector { Vector { x: F64(@x), y: F64(@y) } }
pub fn Point.to(self, other: Point) -> Vector { other.vector().minus(@vector()) }
pub fn Point.meters_to(self, other: Point) -> Int { @to(other).length().round().to_int_clamped() }
pub fn Point.bearing_to(self, other: Point) -> Bearing { @to(other).bearing() }

pub fn along(bearing: Bearing, length: F64) -> Vector {
  radians = F64(bearing).to_radians()
  Vector { x: radians.sin() * length, y: -radians.cos() * length }
}

pub fn Vector.plus(self, other: Vector) -> Vector { Vector { x: @x + other.x, y: @y + other.y } }
pub fn Vector.minus(self, other: Vector) -> Vector { Vector { x: @x - other.x, y: @y - other.y } }
pub fn Vector.times(self, factor: F64) -> Vector { Vector { x: @x * factor, y: @y * factor } }
pub fn Vector.dot(self, other: Vector) -> F64 { @x * other.x + @y * other.y }
pub fn Vector.length(self) -> F64 { @dot(self).sqrt() }

// This is positive if `other` points to the right of this vector.
pub fn Vector.cross(self, other: Vector) -> F64 { @x * other.y - @y * other.x }

// The place that's `share` of the way from this one to `other`.
pub fn Vector.toward(self, other: Vector, share: F64) -> Vector {
  @plus(other.minus(self).times(share))
}

// A vector of no length is taken to point north.
pub fn Vector.bearing(self) -> Bearing {
  if @length() == 0.0 { return 0 }
  @x.atan2(-@y).to_degrees().round().to_int_clamped(-180, 180).floor_mod(360)
}

pub spec fn Point.is_nearest_to(self, place: Vector) -> Bool {
  (F64(@x) - place.x).abs() <= 0.51 and (F64(@y) - place.y).abs() <= 0.51
}

pub spec fn Vector.is_within(self, meters: F64) -> Bool {
  @x.abs() <= meters and @y.abs() <= meters
}

pub fn Point.is_in_sight(self) -> Bool { -horizon <= @x <= horizon and -horizon <= @y <= horizon }

// The nearest Point, or none if this is over the horizon.
pub fn Vector.point(self) -> Point? {
  claim if result is some(place) { place.is_nearest_to(self) and place.is_in_sight() }
  claim if @is_within(90_000.0) { result is not none }

  Point { x: try @x.round().to_int(-horizon, horizon), y: try @y.round().to_int(-horizon, horizon) }
}

// The shortest way from this place to the line segment between `start` and `end`.
pub fn Vector.to_segment(self, start: Vector, end: Vector) -> Vector {
  segment = end.minus(start)
  squared_length = segment.dot(segment)
  share = if squared_length == 0.0 { 0.0 } else { @minus(start).dot(segment) / squared_length }
  start.toward(end, share.clamp(0.0, 1.0)).minus(self)
}
