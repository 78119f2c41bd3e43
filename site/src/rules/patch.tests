import ./geometry { point }

const diamond = Patch {
  corners: [point(0, -100), point(0, 100), point(-100, 0), point(100, 0)],
  reach: 10,
}

fn circle(x: Int, y: Int, reach: Reach) -> Patch { Patch { corners: [point(x, y)], reach } }

test "a circle touches a diamond from inside, at a side or at a corner" {
  expect touches(diamond, circle(5, 5, 1)) and touches(circle(0, 0, 500), diamond)

  // The side is 42.4 m from here.
  expect touches(diamond, circle(80, 80, 33)) and not touches(diamond, circle(80, 80, 32))
  expect touches(diamond, circle(130, 0, 20)) and not touches(diamond, circle(130, 0, 19))
}

test "two banks touch where they cross, though no end of either is near the other" {
  bank = Patch { corners: [point(-300, -300), point(300, 300)], reach: 1 }
  expect touches(bank, Patch { corners: [point(-300, 300), point(300, -300)], reach: 1 })
  expect not touches(bank, Patch { corners: [point(-300, -290), point(300, 310)], reach: 1 })
}

type Near = Int where -300 <= it <= 300

// The distance from a place to a triangle, by a method that shares nothing with `touches`.
fn distance_to_triangle(place: Vector, a: Vector, b: Vector, c: Vector) -> F64 {
  edges = [(a, b), (b, c), (c, a)]
  turns = edges.map(((from, to)) => to.minus(from).cross(place.minus(from)))
  if turns.all(turn => turn > 0.0) or turns.all(turn => turn < 0.0) { return 0.0 }
  var nearest = 1e9
  for (from, to) in edges {
    for step in 0..=2000 {
      nearest = min(nearest, from.toward(to, F64(step) / 2000.0).minus(place).length())
    }
  }

  nearest
}

test "a circle touches a triangle just when it reaches it" (places: [(Near, Near); 4]) {
  [a, b, c, center] = places.map(((x, y)) => point(x, y)) else panic("there are four")
  gap = distance_to_triangle(center.vector(), a.vector(), b.vector(), c.vector())
  triangle = Patch { corners: [a, b, c], reach: 0 }
  expect touches(triangle, Patch { corners: [center], reach: gap.ceil().to_int_clamped() })
  if gap >= 1.0 {
    short = Patch { corners: [center], reach: (gap - 0.5).floor().to_int_clamped() }
    expect not touches(triangle, short) and not touches(short, triangle)
  }
}
