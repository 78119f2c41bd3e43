import ./geometry { point }
import ./laying
import ./replay
import ./safety
import ./streams
import ./samples {
  creeping_boat, northerly, open_water, plain_boat, pointing_boat, there_and_back, with_a_beat_home,
  with_rock,
}
import ./setup { Buoy }

fn flags(setup: Setup) -> List<Bool> { plan(setup).legs.map(leg => leg.is_flagged()) }

test "a lap is the sum of its legs, and the laps fit the limit" {
  made = plan(there_and_back)
  expect made.legs.map(leg => leg.name()) == ["A → B", "B → A"]
  expect made.entries[0].lap_seconds() == 417 + 322

  // With the margin a lap takes 886.8 s, and there are 3,000 to spare after the wait.
  expect made.laps == 3
}

test "a boat that's sitting out has no say" {
  resting = Boat { ..plain_boat, id: 2, limit_minutes: 5, is_racing: false }
  expect plan(Setup { ..there_and_back, boats: [pointing_boat, resting] }).laps == 3
}

test "a boat that can't sail a leg leaves no lap count" {
  ebb = Weather { ..northerly, current_toward: 180, current_knots: 2.5 }
  made = plan(Setup { ..there_and_back, weather: ebb })
  expect made.entries[0].lap_seconds() is none and made.laps is none
}

test "shallows far from the straight line are flagged if the zigzag can reach them" {
  // The beat's western corner is at 300, and the sea room and the rock's own reach add 25 m.
  expect flags(with_rock(there_and_back, point(275, 350))) == [true, false]
  expect flags(with_rock(there_and_back, point(274, 350))) == [false, false]
  expect flags(with_rock(there_and_back, point(500, 350))) == [true, true]
}

test "the boat that points lowest sets the width of the area" {
  mixed = Setup { ..there_and_back, boats: [pointing_boat, Boat { ..plain_boat, id: 2 }] }
  expect flags(with_rock(mixed, point(150, 350))) == [true, false]
}

test "with nobody racing, the straight line is still checked" {
  empty = Setup { ..there_and_back, boats: [] }
  expect flags(with_rock(empty, point(500, 350))) == [true, true] and plan(empty).laps is none
}

test "a leg is flagged if it meets the shore, lies ashore or leaves the chart" {
  narrows: List<bay.Place> = [point(400, 50), point(600, 50), point(600, 650), point(400, 650)]
  pond: List<bay.Place> = [point(20, 20), point(60, 20), point(40, 60)]
  expect flags(Setup { ..there_and_back, bay: Bay { ..open_water, shore: narrows } })
    == [true, false]
  expect flags(Setup { ..there_and_back, bay: Bay { ..open_water, shore: pond } }) == [true, true]

  buoys = [Buoy { id: 0, at: point(150, 550) }, Buoy { id: 1, at: point(150, 150) }]
  expect plan(Setup { ..there_and_back, buoys }).legs.map(leg => leg.leaves_chart())
    == [true, false]
}

test "a rock anywhere on a boat's drawn track is flagged" (
  boat: Boat,
  weather: Weather,
  from: bay.Place,
  to: bay.Place,
) {
  buoys = [Buoy { id: 0, at: from }, Buoy { id: 1, at: to }]
  racing = Boat { ..boat, is_racing: true }
  race = Setup { ..there_and_back, weather, buoys, boats: [racing] }
  passage = plan(race).entries[0].passages[0] else return
  for place in passage.track(from).filter_map(turn => turn.point()).filter(is_on_chart) {
    expect plan(with_rock(race, place)).legs[0].shoals.size == 1
  }
}

test "any setup can be planned, and a replayed boat stays in a leg's area" (
  weather: Weather,
  boats: List<Boat>,
  places: [bay.Place; 3],
  shore: [bay.Place; 4],
  moment: u16,
) {
  setup = Setup {
    ..there_and_back,
    weather,
    boats: List.filled_by(min(boats.size, 4), id => Boat { ..boats[id], id }),
    buoys: List.filled_by(3, id => Buoy { id, at: places[id] }),
    bay: Bay { ..open_water, shore },
  }

  race = plan(setup)
  expect laying.drops(setup).size == 3 and streams.meetings(race).size <= 3
  for entry in race.entries {
    at = replay.fix(entry, race, F64(moment))?.at.point() else continue
    expect race.legs.any(leg => touches(leg.area, Patch { corners: [at], reach: 0 }))
    station = setup.safety_boat.station
    expect station.meters_to(at) <= (safety.farthest(entry, race, station)?.meters else 0) + 2
  }
}

test "the trips go through the waypoints to whichever buoy is first, and home in reverse" {
  waypoints: List<bay.Place> = [point(100, 550), point(200, 600), point(300, 550)]
  made = plan(Setup { ..there_and_back, buoys: there_and_back.buoys.reversed(), waypoints })
  expect made.all_legs().map(leg => leg.name())
    == ["1 → 2", "2 → 3", "3 → B", "B → A", "A → B", "B → 3", "3 → 2", "2 → 1"]
  expect plan(there_and_back).all_legs().map(leg => leg.name()) == ["A → B", "B → A"]
}

test "each trip has its own area, so the beat home can be flagged when the run out isn't" {
  made = plan(with_rock(with_a_beat_home, point(275, 350)))
  expect made.all_legs().map(leg => leg.is_flagged()) == [false, false, false, true]
}

test "a trip's leg is sailed and flagged just as a race leg between the same places is" (
  weather: Weather,
  boats: [Boat; 2],
  places: [bay.Place; 3],
  rock: bay.Place,
) {
  fleet = List.filled_by(2, id => Boat { ..boats[id], id, is_racing: true })
  day = with_rock(Setup { ..there_and_back, weather, boats: fleet }, rock)
  buoys = [Buoy { id: 0, at: places[2] }, Buoy { id: 1, at: point(0, 0) }]
  outing = plan(Setup { ..day, buoys, waypoints: [places[0], places[1]] })

  // This lap is the trip out and then the trip home.
  order = [0, 1, 2, 1]
  race = plan(Setup { ..day, buoys: List.filled_by(4, id => Buoy { id, at: places[order[id]] }) })
  for index, entry in outing.entries {
    expect entry.out + entry.home == race.entries[index].passages
  }

  for index, leg in outing.out + outing.home {
    expect Leg { ..race.legs[index], from: leg.from, to: leg.to } == leg
  }
}

fn starts(setup: Setup) -> List<Int?> {
  race = plan(setup)
  race.entries.map(entry => race.starts_at(entry))
}

// Ann's lap takes 739 s and Ben's 1,169 s, and Ben has time for two.
const ann_and_ben = Setup {
  ..there_and_back,
  boats: [pointing_boat, Boat { ..plain_boat, id: 2, sailor: "Ben" }],
  is_pursuit: true,
}

test "in a pursuit the faster boat starts later, and otherwise they start together" {
  expect starts(ann_and_ben) == [some(2 * (1169 - 739)), some(0)]
  expect starts(Setup { ..ann_and_ben, is_pursuit: false }) == [some(0), some(0)]
}

test "a boat that sits out or can't get round has no say in the starts" {
  resting = Boat { ..ann_and_ben.boats[1], is_racing: false }
  stuck = Boat { ..creeping_boat, id: 3 }
  expect starts(Setup { ..ann_and_ben, boats: [pointing_boat, resting, stuck] }) == [some(0), none]
  expect starts(Setup { ..ann_and_ben, boats: [stuck] }) == [none]
  expect starts(Setup { ..ann_and_ben, boats: [] }).is_empty()
}

test "in a pursuit, a boat that can get round but can't sail a trip is still chased" {
  boats = [pointing_boat, Boat { ..creeping_boat, id: 2 }]
  race = plan(Setup { ..with_a_beat_home, boats, is_pursuit: true })
  slow_lap = race.entries[1].lap_seconds() else panic("it can creep along both reaches")
  expect race.entries[1].seconds(:home) is none and race.laps is none
  expect race.starts_at(race.entries[0]) == slow_lap - 216 and race.starts_at(race.entries[1]) == 0
}

test "waiting for a start can cost a lap, or leave no count that fits" {
  // Ann is afloat for 600 s, and for each lap 887 s more, or 1,317 s with her wait for Ben.
  (limit_minutes, together, chasing) = each((54, 2, 2), (53, 2, 1), (32, 1, 1), (31, 1, 0))
  boats = [Boat { ..pointing_boat, limit_minutes }, ann_and_ben.boats[1]]
  expect plan(Setup { ..there_and_back, boats }).laps == together
  expect (plan(Setup { ..ann_and_ben, boats }).laps else 0) == chasing
}
