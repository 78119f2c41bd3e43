import ./bay { Bay, Place, is_on_chart }
import ./boat { Boat }
import ./geometry { point }
import ./plan { plan }
import ./samples {
  open_water, plain_boat, pointing_boat, there_and_back, with_a_beat_home, with_rock,
}
import ./setup { Buoy }

fn flags(setup: Setup) -> List<Bool> { plan(setup).legs.lap.map(leg => leg.is_flagged()) }

test "shallows far from the straight line are flagged if the zigzag can reach them" {
  // The beat's western corner is at 300, and the sea room and the rock's own reach add 25 m.
  expect flags(with_rock(there_and_back, point(275, 350))) == [true, false]
  expect flags(with_rock(there_and_back, point(274, 350))) == [false, false]
  expect flags(with_rock(there_and_back, point(500, 350))) == [true, true]
}

test "the boat that points lowest sets the width of the area" {
  mixed = Setup { ..there_and_back, boats: [pointing_boat, Boat { ..plain_boat, id: 2 }] }
  expect flags(with_rock(mixed, point(150, 350))) == [true, false]
}

test "with nobody racing, the straight line is still checked" {
  empty = Setup { ..there_and_back, boats: [] }
  expect flags(with_rock(empty, point(500, 350))) == [true, true] and plan(empty).laps is none
}

test "a leg is flagged if it meets the shore, lies ashore or leaves the chart" {
  narrows: List<Place> = [point(400, 50), point(600, 50), point(600, 650), point(400, 650)]
  pond: List<Place> = [point(20, 20), point(60, 20), point(40, 60)]
  expect flags(Setup { ..there_and_back, bay: Bay { ..open_water, shore: narrows } })
    == [true, false]
  expect flags(Setup { ..there_and_back, bay: Bay { ..open_water, shore: pond } }) == [true, true]

  buoys = [Buoy { id: 0, at: point(150, 550) }, Buoy { id: 1, at: point(150, 150) }]
  expect plan(Setup { ..there_and_back, buoys }).legs.lap.map(leg => leg.hazards.leaves_chart)
    == [true, false]
}

test "a rock anywhere on a boat's drawn track is flagged" (
  boat: Boat,
  weather: Weather,
  from: Place,
  to: Place,
) {
  buoys = [Buoy { id: 0, at: from }, Buoy { id: 1, at: to }]
  racing = Boat { ..boat, is_racing: true }
  race = Setup { ..there_and_back, weather, buoys, boats: [racing] }
  passage = plan(race).entries[0].passages.lap[0] else return
  for place in passage.track(from).filter_map(turn => turn.point()).filter(is_on_chart) {
    expect plan(with_rock(race, place)).legs.lap[0].hazards.shoals.size == 1
  }
}

test "each trip has its own area, so the beat home can be flagged when the run out isn't" {
  made = plan(with_rock(with_a_beat_home, point(275, 350)))
  expect made.legs.in_order().map(leg => leg.is_flagged()) == [false, false, false, true]
}
