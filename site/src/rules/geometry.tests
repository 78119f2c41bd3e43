test "bearings run clockwise from the top of the chart" {
  here = point(100, 100)
  expect here.bearing_to(point(100, 0)) == 0
  expect here.bearing_to(point(200, 100)) == 90
  expect here.bearing_to(point(100, 200)) == 180
  expect here.bearing_to(point(0, 0)) == 315
  expect here.bearing_to(here) == 0
}

test "a vector along a bearing has that bearing" (bearing: Bearing) {
  expect along(bearing, 7.0).bearing() == bearing
  expect along(bearing, 7.0).length().is_near(7.0, 1e-9)
}

test "the way to a segment leads to its side, or to its nearer end" {
  (start, end) = (point(0, 0).vector(), point(10, 0).vector())
  expect point(4, 3).vector().to_segment(start, end).point() == point(0, -3)
  expect point(14, 3).vector().to_segment(start, end).point() == point(-4, -3)
  expect point(4, 3).vector().to_segment(start, start).point() == point(-4, -3)
}

expect point(0, 0).meters_to(point(300, -400)) == 500
expect along(90, 1e9).point() is none
