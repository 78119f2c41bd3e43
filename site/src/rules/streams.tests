import ./example
import ./geometry { Point, point }
import ./samples { northerly, there_and_back }
import ./setup { Buoy, Setup }
import ./weather { Weather }

fn course(places: [Point], wind_from: Bearing) -> Setup {
  buoys = List.filled_by(places.size, id => Buoy { id, at: places[id] })
  Setup { ..there_and_back, buoys, weather: Weather { ..northerly, wind_from } }
}

fn names(setup: Setup) -> List<Text> {
  meetings(plan.plan(setup)).map(met => "{met.first.name()} meets {met.second.name()}")
}

test "a run comes straight back through the beat" {
  [met] = meetings(plan.plan(there_and_back)) else panic("there should be one meeting")
  corners = met.zone.filter_map(corner => corner.point())
  expect (corners.map(it => it.x).min(), corners.map(it => it.x).max()) == (some(485), some(515))
  expect (corners.map(it => it.y).min(), corners.map(it => it.y).max()) == (some(135), some(565))
}

test "the sides of a square don't meet" {
  square = [point(300, 500), point(300, 200), point(600, 200), point(600, 500)]
  expect names(course(square, 45)).is_empty()
}

test "a zigzag can reach a leg that the straight line is well clear of" {
  oblong = [point(500, 550), point(500, 150), point(350, 150), point(350, 550)]
  expect names(course(oblong, 45)).is_empty()
  expect names(course(oblong, 0)) == ["A → B meets C → D"]
}

test "a reach down the edge of the beat meets the boats that are still coming up" {
  triangle = [point(500, 550), point(500, 150), point(300, 350)]
  expect names(course(triangle, 0)) == ["A → B meets B → C", "A → B meets C → A"]
}

test "the legs of a figure of eight cross" {
  eight = [point(200, 350), point(800, 350), point(500, 50), point(500, 650)]
  expect names(course(eight, 30)).has("A → B meets C → D")
}

test "a reach straight across the wind meets the beat only where boats round the buoy" {
  square = [point(600, 500), point(600, 200), point(300, 200), point(300, 500)]
  expect names(Setup { ..course(square, 0), boats: example.example.boats }).is_empty()
}
