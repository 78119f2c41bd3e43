// Convex outlines. Their corners go clockwise on the screen.
import ./geometry { Point, Vector }

// The smallest convex outline round some points, by Andrew's monotone chain.
pub fn hull(points: [Point]) -> List<Point> {
  claim result.is_empty() == points.is_empty()
  claim every corner in result { points.has(corner) }

  sorted = Set.of(points).keys().sorted_by(place => (place.x, place.y))
  if sorted.size <= 2 { return sorted }
  half_hull(sorted) + half_hull(sorted.reversed())
}

// The outline's corners from the first point up to the last, which is left for the other half.
fn half_hull(sorted: [Point]) -> List<Point> {
  claim if sorted.size >= 2 { not result.is_empty() }
  claim every corner in result { sorted.has(corner) }

  var chain = List<Point>()
  for next in sorted {
    while chain.size >= 2 and not turns_right(chain[chain.size - 2], chain[chain.size - 1], next) {
      _ = chain.pop()
    }

    chain.push(next)
  }

  _ = chain.pop()
  chain
}

fn turns_right(from: Point, by_way_of: Point, to: Point) -> Bool {
  from.to(by_way_of).cross(from.to(to)) > 0.0
}

// Each item with the one after it, and the last with the first.
pub fn sides<T: Copy + Owned>(ring: [T]) -> List<(T, T)> {
  List.filled_by(ring.size, i => (ring[i], ring[(i + 1) % ring.size]))
}

// What two convex outlines have in common, which is found by cutting one with each side of the
// other.
pub fn overlap(one: [Vector], other: [Vector]) -> List<Vector> {
  var remaining: List<Vector> = one
  for (from, to) in sides(other) { remaining = part_to_the_right(remaining, from, to) }
  remaining
}

fn part_to_the_right(outline: [Vector], from: Vector, to: Vector) -> List<Vector> {
  line = to.minus(from)
  var kept = List<Vector>()
  for (start, end) in sides(outline) {
    (start_side, end_side) = (line.cross(start.minus(from)), line.cross(end.minus(from)))
    if start_side >= 0.0 { kept.push(start) }
    if start_side * end_side < 0.0 {
      kept.push(start.toward(end, start_side / (start_side - end_side)))
    }
  }

  kept
}
