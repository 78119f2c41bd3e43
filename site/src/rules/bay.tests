const lake = Bay {
  shore: [point(100, 100), point(900, 100), point(900, 600), point(100, 600)],
  shoals: [],
  jetty: point(100, 100),
}

test "the coastline goes through each point of the shore" {
  expect lake.shore.all(place => lake.coastline().has(place))
}

test "a place is afloat only inside the coastline" {
  coast = lake.coastline()
  expect is_afloat(point(500, 350), coast) and is_afloat(point(500, 100), coast)
  expect not is_afloat(point(20, 100), coast) and not is_afloat(point(980, 600), coast)
  expect not is_afloat(point(500, 700), coast)
}

test "the bay is open where its shore is on the chart's edge" {
  bay = Bay { ..lake, shore: [point(100, 100), point(900, 100), point(900, 700), point(100, 700)] }
  expect is_afloat(point(500, 700), bay.coastline())
  expect bay.coastline().has(point(900, 850))
}

expect nearest_place(Vector { x: -30.0, y: 350.4 }) == point(0, 350)
