import ./bay
import ./example
import ./geometry { Point, point }
import ./hazards { Hazards }
import ./patch
import ./samples { northerly, there_and_back }
import ./setup { Buoy, Setup }
import ./stages { ByStage, buoy_mark }
import ./weather { Weather }

fn course(places: [Point], wind_from: Bearing) -> Setup {
  buoys = List.filled_by(places.size, id => Buoy { id, at: places[id] })
  Setup { ..there_and_back, buoys, weather: Weather { ..northerly, wind_from } }
}

fn names(setup: Setup) -> List<Text> {
  meetings(plan.plan(setup)).map(met => "{met.first.name()} meets {met.second.name()}")
}

test "a run comes straight back through the beat" {
  [met] = meetings(plan.plan(there_and_back)) else panic("there should be one meeting")
  corners = met.zone.filter_map(corner => corner.point())
  expect (corners.map(it => it.x).min(), corners.map(it => it.x).max()) == (some(485), some(515))
  expect (corners.map(it => it.y).min(), corners.map(it => it.y).max()) == (some(135), some(565))
}

test "the sides of a square don't meet" {
  square = [point(300, 500), point(300, 200), point(600, 200), point(600, 500)]
  expect names(course(square, 45)).is_empty()
}

test "a zigzag can reach a leg that the straight line is well clear of" {
  oblong = [point(500, 550), point(500, 150), point(350, 150), point(350, 550)]
  expect names(course(oblong, 45)).is_empty()
  expect names(course(oblong, 0)) == ["A → B meets C → D"]
}

test "a reach down the edge of the beat meets the boats that are still coming up" {
  triangle = [point(500, 550), point(500, 150), point(300, 350)]
  expect names(course(triangle, 0)) == ["A → B meets B → C", "A → B meets C → A"]
}

test "the legs of a figure of eight cross" {
  eight = [point(200, 350), point(800, 350), point(500, 50), point(500, 650)]
  expect names(course(eight, 30)).has("A → B meets C → D")
}

test "a reach straight across the wind meets the beat only where boats round the buoy" {
  square = [point(600, 500), point(600, 200), point(300, 200), point(300, 500)]
  expect names(Setup { ..course(square, 0), boats: example.example.boats }).is_empty()
}

const mark = Buoy { id: 1, at: point(500, 300) }

// A leg with nobody on it, so that its only track is its own line.
fn bare_leg(from: Buoy, to: Buoy, corners: List<Point>, reach: patch.Reach) -> Leg {
  Leg {
    from: buoy_mark(from),
    to: buoy_mark(to),
    area: Patch { corners, reach },
    hazards: Hazards { shoals: [], meets_shore: false, leaves_chart: false },
  }
}

// Whether a leg that starts at `from` and heads along `bearing` meets one that goes north to
// `mark`.
fn meets(from: Buoy, bearing: Bearing, corners: List<Point>, reach: patch.Reach) -> Bool {
  south = Buoy { id: 0, at: point(500, 600) }
  to = Buoy { id: 3, at: bay.nearest_place(from.at.vector().plus(along(bearing, 250.0))) }
  lap = [bare_leg(south, mark, [south.at, mark.at], 15), bare_leg(from, to, corners, reach)]
  not meetings(Plan { entries: [], legs: ByStage { out: [], lap, home: [] }, laps: none })
    .is_empty()
}

test "legs that share a buoy oppose from 135° apart, and others from 45°" {
  apart = Buoy { id: 2, at: point(450, 400) }
  bearings: List<Bearing> = [44, 45, 134, 135, 225, 226, 315, 316]
  expect bearings.filter(bearing => meets(mark, bearing, [mark.at], 200)) == [135, 225]
  expect bearings.filter(bearing => meets(apart, bearing, [apart.at], 200))
    == [45, 134, 135, 225, 226, 315]
}

test "an overlap counts once it's more than 60 m from the buoy that the legs share" {
  expect not meets(mark, 180, [mark.at, point(500, 355)], 5)
  expect meets(mark, 180, [mark.at, point(500, 356)], 5)
}
