// What it means for two patches to share water, and why a gap between them rules that out. Nothing
// in this file runs.
import ./geometry { Point }
import ./patch { Axis, Patch, axis_length }

// The place (x / scale, y / scale). Fractions come as close as you like to any place on the chart.
pub spec data Spot { x: Int, y: Int, scale: Int }

// A blend of corners: each has a weight, and this adds up the weights and the weighted corners. The
// places between the corners are just those that some blend gives.
pub spec fn blend(corners: [Point], weights: [Int]) -> Spot {
  claim result.scale >= 0

  if corners.is_empty() or weights.is_empty() { return Spot { x: 0, y: 0, scale: 0 } }
  rest = blend(corners[1..], weights[1..])
  weight = max(weights[0], 0)
  Spot {
    x: rest.x + weight * corners[0].x,
    y: rest.y + weight * corners[0].y,
    scale: rest.scale + weight,
  }
}

// Whether the spot is within the patch's reach of this blend of its corners.
pub spec fn covers(patch: Patch, weights: [Int], spot: Spot) -> Bool {
  inner = blend(patch.corners, weights)
  (east, south, reach) = (spot.x - inner.x, spot.y - inner.y, patch.reach * spot.scale)
  spot.scale > 0 and inner.scale == spot.scale and east * east + south * south <= reach * reach
}

// A blend's weights, which in here have no limit on their size.
pub spec data Weights { list: List<Int> }

pub spec fn share_water(one: Patch, other: Patch) -> Bool {
  any spot: Spot, in_one: Weights, in_other: Weights {
    covers(one, in_one.list, spot) and covers(other, in_other.list, spot)
  }
}

// Whether all of one patch is to the north, south, east or west of all of the other.
pub spec fn lie_apart(one: Patch, other: Patch) -> Bool {
  reach = one.reach + other.reach
  (every a in one.corners {
    every b in other.corners { b.x - a.x > reach }
  })
    or (every a in one.corners {
      every b in other.corners { a.x - b.x > reach }
    })
    or (every a in one.corners {
      every b in other.corners { b.y - a.y > reach }
    })
    or (every a in one.corners {
      every b in other.corners { a.y - b.y > reach }
    })
}

spec fn measure(axis: Axis, spot: Spot) -> Int { axis.x * spot.x + axis.y * spot.y }

pub proof fn nothing_crosses_a_gap(
  near: Patch,
  far: Patch,
  axis: Axis,
  near_end: Int,
  far_start: Int,
) {
  require every corner in near.corners { axis.measure(corner) <= near_end }
  require every corner in far.corners { axis.measure(corner) >= far_start }
  require far_start - near_end > (near.reach + far.reach) * axis_length
  claim not share_water(near, far) and not share_water(far, near)

  prove every spot: Spot, in_near: Weights, in_far: Weights {
    not (covers(near, in_near.list, spot) and covers(far, in_far.list, spot))
  } by {
    if covers(near, in_near.list, spot) and covers(far, in_far.list, spot) {
      blend_is_between(near.corners, in_near.list, axis, near_end)
      blend_is_between(far.corners, in_far.list, axis, far_start)
      reach_is_limited(near, in_near.list, spot, axis)
      reach_is_limited(far, in_far.list, spot, axis)
    }
  }
}

// If all the corners are on one side of a line across the axis, so is any blend of them.
proof fn blend_is_between(corners: [Point], weights: [Int], axis: Axis, line: Int) {
  spec inner = blend(corners, weights)
  claim if (every corner in corners { axis.measure(corner) <= line }) {
    measure(axis, inner) <= line * inner.scale
  }

  claim if (every corner in corners { axis.measure(corner) >= line }) {
    measure(axis, inner) >= line * inner.scale
  }

  if corners.size > 0 and weights.size > 0 {
    blend_is_between(corners[1..], weights[1..], axis, line)
  }
}

// A patch reaches no further along an axis than it does in any other direction.
proof fn reach_is_limited(patch: Patch, weights: [Int], spot: Spot, axis: Axis) {
  require covers(patch, weights, spot)

  spec inner = blend(patch.corners, weights)
  claim (measure(axis, spot) - measure(axis, inner)).abs() <= patch.reach * spot.scale * axis_length

  cauchy_schwarz(
    axis.x,
    axis.y,
    axis_length,
    spot.x - inner.x,
    spot.y - inner.y,
    patch.reach * spot.scale,
  )
}

// The dot product of two vectors is no more than the product of their lengths.
proof fn cauchy_schwarz(a_x: Int, a_y: Int, a_length: Int, b_x: Int, b_y: Int, b_length: Int) {
  require a_length >= 0, a_x * a_x + a_y * a_y <= a_length * a_length
  require b_length >= 0, b_x * b_x + b_y * b_y <= b_length * b_length
  claim (a_x * b_x + a_y * b_y).abs() <= a_length * b_length

  spec dot = a_x * b_x + a_y * b_y
  spec cross = a_x * b_y - a_y * b_x

  // This is Lagrange's identity. The prover finds it unaided, but it's why the claim is true.
  prove dot * dot + cross * cross == (a_x * a_x + a_y * a_y) * (b_x * b_x + b_y * b_y)
  product_grows(
    a_x * a_x + a_y * a_y,
    a_length * a_length,
    b_x * b_x + b_y * b_y,
    b_length * b_length,
  )
  root_grows(dot, a_length * b_length)
}

proof fn product_grows(a: Int, most_a: Int, b: Int, most_b: Int) {
  require 0 <= a <= most_a, 0 <= b <= most_b
  claim a * b <= most_a * most_b
}

proof fn root_grows(number: Int, bound: Int) {
  require bound >= 0, number * number <= bound * bound
  claim number.abs() <= bound
}
