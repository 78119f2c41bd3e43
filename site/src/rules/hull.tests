import ./geometry { point }

test "a hull leaves out points that are inside, on a side or repeated" {
  points = [
    point(0, 9), point(4, 4), point(9, 9), point(0, 0), point(5, 0), point(9, 0), point(9, 9),
  ]
  expect hull(points) == [point(0, 0), point(9, 0), point(9, 9), point(0, 9)]
  expect hull([point(1, 1), point(1, 1)]) == [point(1, 1)]
  expect hull([point(0, 0), point(2, 2), point(1, 1)]) == [point(0, 0), point(2, 2)]
}

test "no point is outside its hull" (points: List<Point>) {
  for (from, to) in sides(hull(points)) {
    expect points.has(from)
    expect points.all(place => from.to(to).cross(from.to(place)) >= 0.0)
  }
}
