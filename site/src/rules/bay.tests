const lake = Bay {
  shore: [point(100, 100), point(900, 100), point(900, 600), point(100, 600)],
  shoals: [],
  jetty: point(100, 100),
}

test "the coastline goes through each point of the shore" {
  expect lake.shore.all(place => lake.coastline().has(place))
}

test "a place is afloat only inside the coastline" {
  coast = lake.coastline()
  expect is_afloat(point(500, 350), coast) and is_afloat(point(500, 100), coast)
  expect not is_afloat(point(20, 100), coast) and not is_afloat(point(980, 600), coast)
  expect not is_afloat(point(500, 700), coast)
}

test "the bay is open where its shore is on the chart's edge" {
  bay = Bay { ..lake, shore: [point(100, 100), point(900, 100), point(900, 700), point(100, 700)] }
  expect is_afloat(point(500, 700), bay.coastline())
  expect bay.coastline().has(point(900, 850))
}

expect nearest_place(Vector { x: -30.0, y: 350.4 }) == point(0, 350)

test "the chart takes in its edges, and nothing beyond them" {
  expect is_on_chart(point(0, 0)) and is_on_chart(point(1000, 700))
  expect not [point(-1, 9), point(1001, 9), point(9, -1), point(9, 701)].any(is_on_chart)
}

test "the coast bulges smoothly between the shore's points" {
  // Halfway along, the curve is 9/16 of each near point less 1/16 of each far one.
  expect lake.coastline().has(point(1000, 350)) and lake.coastline().has(point(0, 350))
}

test "a line due north from a place in the water crosses the coast an odd number of times" (
  shore: [Place; 5],
  place: Place,
) {
  coast = Bay { ..lake, shore }.coastline()
  var crossings = 0
  for index, from in coast {
    to = coast[(index + 1) % coast.size]
    turn = (to.x - from.x) * (place.y - from.y) - (to.y - from.y) * (place.x - from.x)

    // A place on the coast itself may count either way, and is in the shore's shallows anyhow.
    if place.vector().to_segment(from.vector(), to.vector()).length() < 1e-6 { return }
    if from.x <= place.x < to.x and turn > 0 { crossings += 1 }
    if to.x <= place.x < from.x and turn < 0 { crossings += 1 }
  }

  expect is_afloat(place, coast) == (crossings % 2 == 1)
}
