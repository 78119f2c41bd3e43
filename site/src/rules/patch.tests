import random
import ./geometry { point }

const diamond = Patch {
  corners: [point(0, -100), point(0, 100), point(-100, 0), point(100, 0)],
  reach: 10,
}

fn circle(x: Int, y: Int, reach: Reach) -> Patch { Patch { corners: [point(x, y)], reach } }

test "a circle touches a diamond from inside, at a side or at a corner" {
  expect touches(diamond, circle(5, 5, 1)) and touches(circle(0, 0, 500), diamond)

  // The side is 42.4 m from here.
  expect touches(diamond, circle(80, 80, 33)) and not touches(diamond, circle(80, 80, 32))
  expect touches(diamond, circle(130, 0, 20)) and not touches(diamond, circle(130, 0, 19))
}

test "two banks touch where they cross, though no end of either is near the other" {
  bank = Patch { corners: [point(-300, -300), point(300, 300)], reach: 1 }
  expect touches(bank, Patch { corners: [point(-300, 300), point(300, -300)], reach: 1 })
  expect not touches(bank, Patch { corners: [point(-300, -290), point(300, 310)], reach: 1 })
}

type Near = Int where -300 <= it <= 300

// The distance from a place to a triangle, by a method that shares nothing with `touches`.
fn distance_to_triangle(place: Vector, a: Vector, b: Vector, c: Vector) -> F64 {
  edges = [(a, b), (b, c), (c, a)]
  turns = edges.map(((from, to)) => to.minus(from).cross(place.minus(from)))
  if turns.all(turn => turn > 0.0) or turns.all(turn => turn < 0.0) { return 0.0 }
  var nearest = 1e9
  for (from, to) in edges {
    for step in 0..=2000 {
      nearest = min(nearest, from.toward(to, F64(step) / 2000.0).minus(place).length())
    }
  }

  nearest
}

test "a circle touches a triangle just when it reaches it" (places: [(Near, Near); 4]) {
  [a, b, c, center] = places.map(((x, y)) => point(x, y)) else panic("there are four")
  gap = distance_to_triangle(center.vector(), a.vector(), b.vector(), c.vector())
  triangle = Patch { corners: [a, b, c], reach: 0 }
  expect touches(triangle, Patch { corners: [center], reach: gap.ceil().to_int_clamped() })
  if gap >= 1.0 {
    short = Patch { corners: [center], reach: (gap - 0.5).floor().to_int_clamped() }
    expect not touches(triangle, short) and not touches(short, triangle)
  }
}

fn side_of(from: Point, to: Point, place: Point) -> Int {
  turn = (to.x - from.x) * (place.y - from.y) - (to.y - from.y) * (place.x - from.x)
  turn.clamp(-1, 1)
}

fn distance_to_line(place: Point, from: Point, to: Point) -> F64 {
  (east, south, x, y) = (to.x - from.x, to.y - from.y, place.x - from.x, place.y - from.y)
  if 0 < x * east + y * south < east * east + south * south {
    return F64((x * south - y * east).abs()) / F64(east).hypot(F64(south))
  }

  min(F64(x).hypot(F64(y)), F64(x - east).hypot(F64(y - south)))
}

// Tries every line and triangle of `one`'s corners against every corner and line of `other`'s.
fn plain_distance(one: [Point], other: [Point]) -> F64 {
  var nearest = 1e9
  for (a, b) in one.flat_map(from => one.map(to => (from, to))) {
    for place in other {
      is_inside =
        one.any(c => side_of(a, b, place) + side_of(b, c, place) + side_of(c, a, place) == 3)
      crosses = other.any(end => {
        side_of(a, b, place) * side_of(a, b, end) < 0
          and side_of(place, end, a) * side_of(place, end, b) < 0
      })

      if is_inside or crosses { return 0.0 }
      nearest = min(nearest, distance_to_line(place, a, b))
    }
  }

  nearest
}

// The proof lets `touches` raise a false alarm unless the gap runs north-south or east-west.
test "patches of any shape touch when they meet, and not when they're 10 cm apart" (seed: u32) {
  var rng = random.new(seed)
  [one, other] = List.filled_by(2, _ => {
    (x, y, size) = (rng.below(500), rng.below(500), 1 + rng.below(400))
    List.filled_by(1 + rng.below(8), _ => point(x + rng.below(size), y + rng.below(size)))
  }) else never

  gap = min(plain_distance(one, other), plain_distance(other, one))
  enough = gap.ceil().to_int_clamped()
  expect touches(Patch { corners: one, reach: enough }, Patch { corners: other, reach: 0 })
  if gap < 0.1 { return }
  short = (gap - 0.1).floor().to_int_clamped()
  expect not touches(
    Patch { corners: one, reach: short / 2 },
    Patch { corners: other, reach: short - short / 2 },
  )
}
