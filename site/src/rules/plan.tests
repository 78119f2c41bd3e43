import ./bay { Bay }
import ./boat { Boat }
import ./geometry { point }
import ./laying
import ./patch { Patch, touches }
import ./replay
import ./safety
import ./streams
import ./samples { northerly, open_water, plain_boat, pointing_boat, there_and_back, with_rock }
import ./setup { Buoy }
import ./weather { Weather }

test "a lap is the sum of its legs, and the laps fit the limit" {
  made = plan(there_and_back)
  expect made.legs.lap.map(leg => leg.name()) == ["A → B", "B → A"]
  expect made.entries[0].seconds(:lap) == 417 + 322

  // With the margin a lap takes 886.8 s, and there are 3,000 to spare after the wait.
  expect made.laps == 3
}

test "a boat that's sitting out has no say" {
  resting = Boat { ..plain_boat, id: 2, limit_minutes: 5, is_racing: false }
  expect plan(Setup { ..there_and_back, boats: [pointing_boat, resting] }).laps == 3
}

test "a boat that can't sail a leg leaves no lap count" {
  ebb = Weather { ..northerly, current_toward: 180, current_knots: 2.5 }
  made = plan(Setup { ..there_and_back, weather: ebb })
  expect made.entries[0].seconds(:lap) is none and made.laps is none
}

test "any setup can be planned, and a replayed boat stays in a leg's area" (
  weather: Weather,
  boats: List<Boat>,
  places: [bay.Place; 3],
  shore: [bay.Place; 4],
  moment: u16,
) {
  setup = Setup {
    ..there_and_back,
    weather,
    boats: List.filled_by(min(boats.size, 4), id => Boat { ..boats[id], id }),
    buoys: List.filled_by(3, id => Buoy { id, at: places[id] }),
    bay: Bay { ..open_water, shore },
  }

  race = plan(setup)
  expect laying.drops(setup).size == 3 and streams.meetings(race).size <= 3
  for entry in race.entries {
    at = replay.fix(entry, race, F64(moment))?.at.point() else continue
    expect race.legs.lap.any(leg => touches(leg.area, Patch { corners: [at], reach: 0 }))
    station = setup.safety_boat.station
    expect station.meters_to(at) <= (safety.farthest(entry, race, station)?.meters else 0) + 2
  }
}

test "the trips go through the waypoints to whichever buoy is first, and home in reverse" {
  waypoints: List<bay.Place> = [point(100, 550), point(200, 600), point(300, 550)]
  made = plan(Setup { ..there_and_back, buoys: there_and_back.buoys.reversed(), waypoints })
  expect made.legs.in_order().map(leg => leg.name())
    == ["1 → 2", "2 → 3", "3 → B", "B → A", "A → B", "B → 3", "3 → 2", "2 → 1"]
  expect plan(there_and_back).legs.in_order().map(leg => leg.name()) == ["A → B", "B → A"]
}

test "a trip's leg is sailed and flagged just as a race leg between the same places is" (
  weather: Weather,
  boats: [Boat; 2],
  places: [bay.Place; 3],
  rock: bay.Place,
) {
  fleet = List.filled_by(2, id => Boat { ..boats[id], id, is_racing: true })
  day = with_rock(Setup { ..there_and_back, weather, boats: fleet }, rock)
  buoys = [Buoy { id: 0, at: places[2] }, Buoy { id: 1, at: point(0, 0) }]
  outing = plan(Setup { ..day, buoys, waypoints: [places[0], places[1]] })

  // This lap is the trip out and then the trip home.
  order = [0, 1, 2, 1]
  race = plan(Setup { ..day, buoys: List.filled_by(4, id => Buoy { id, at: places[order[id]] }) })
  for index, entry in outing.entries {
    expect entry.passages.out + entry.passages.home == race.entries[index].passages.lap
  }

  for index, leg in outing.legs.out + outing.legs.home {
    expect Leg { ..race.legs.lap[index], from: leg.from, to: leg.to } == leg
  }
}
