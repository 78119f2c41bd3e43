// Areas of water, and whether two of them touch. Shallows and sailing areas are both patches.
import ./geometry { Point, Vector }
import ./hull { hull, sides }
import ./patch_proof { lie_apart, nothing_crosses_a_gap, share_water }

pub type Reach = Int where 0 <= it <= 1000

// All that lies between the corners, in whatever order they come, and all within `reach` meters of
// that. One corner makes a circle, and two make a sandbank.
pub data Patch { corners: List<Point>, reach: Reach } where corners.size >= 1

// A direction in whole numbers. One meter along it counts for at most `axis_length`.
pub const axis_length = 100_000
pub type Component = Int where -axis_length <= it <= axis_length
pub data Axis { x: Component, y: Component } where x * x + y * y <= axis_length * axis_length

const compass_axes = [
  Axis { x: axis_length, y: 0 },
  Axis { x: -axis_length, y: 0 },
  Axis { x: 0, y: axis_length },
  Axis { x: 0, y: -axis_length },
]

// Two patches count as touching unless there's a direction in which a gap lies between them.
// Finding that direction takes floating point, but checking it is exact, so rounding can only raise
// a false alarm, and then only for a gap of a few centimeters.
pub fn touches(one: Patch, other: Patch) -> Bool {
  claim if share_water(one, other) { result }
  claim if lie_apart(one, other) { not result }

  // Most pairs are far apart, which one of these quickly shows.
  for axis in compass_axes {
    if has_gap(one, other, axis) { return false }
  }

  axis = axis_along(shortest_hop(one, other)) else return true
  not has_gap(one, other, axis)
}

// How far along the axis a place is.
pub fn Axis.measure(self, place: Point) -> Int { @x * place.x + @y * place.y }

// Whether all of `near` comes before all of `far`, along the axis.
fn has_gap(near: Patch, far: Patch, axis: Axis) -> Bool {
  claim if result { not share_water(near, far) }

  near_end = near.corners.map(corner => axis.measure(corner)).max() else never
  far_start = far.corners.map(corner => axis.measure(corner)).min() else never
  if far_start - near_end <= (near.reach + far.reach) * axis_length { return false }
  proof nothing_crosses_a_gap(near, far, axis, near_end, far_start)
  true
}

// The shortest way from one outline to the other. It always has a corner at one end.
fn shortest_hop(from: Patch, to: Patch) -> Vector {
  (start, end) = (hull(from.corners), hull(to.corners))
  hops = hops_between(start, end) + hops_between(end, start).map(hop => hop.times(-1.0))
  hops.min_by(hop => hop.length()) else panic("a patch has a corner")
}

fn hops_between(corners: [Point], outline: [Point]) -> List<Vector> {
  sides(outline).flat_map(((start, end)) => {
    corners.map(corner => corner.vector().to_segment(start.vector(), end.vector()))
  })
}

fn axis_along(direction: Vector) -> Axis? {
  if direction.length() == 0.0 { return none }
  scaled = direction.times(F64(axis_length - 1) / direction.length())
  x = try scaled.x.round().to_int(-axis_length, axis_length)
  y = try scaled.y.round().to_int(-axis_length, axis_length)
  if x * x + y * y > axis_length * axis_length { return none }
  Axis { x, y }
}
