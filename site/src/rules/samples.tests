// Boats, weather and a course whose figures are easy to work with by hand.
import ./bay { Bay, Place, Shoal }
import ./boat { Boat, Polar }
import ./geometry { point }
import ./laps { Allowance }
import ./setup { Buoy, SafetyBoat, Setup }
import ./weather { Weather }

pub const northerly = Weather { wind_from: 0, wind_knots: 10 }

// In `northerly`, this boat covers 1,852 m in 30 minutes close-hauled, 15 on a beam reach, 20 on a
// broad reach and 24 on a run.
pub const plain_boat = Boat {
  id: 1,
  sailor: "Ann",
  model: "Test",
  polar: Polar {
    closest_angle: 60,
    close_hauled: 2.0,
    beam_reach: 4.0,
    broad_reach: 3.0,
    run: 2.5,
  },
  turn_seconds: 10,
  limit_minutes: 60,
}

// This one is closest to the wind at 45°, where it makes 3 knots, so its zigzags are square.
pub const pointing_boat = Boat {
  ..plain_boat,
  polar: Polar { ..plain_boat.polar, closest_angle: 45, close_hauled: 3.0 },
}

// This one runs as the others do, but only creeps along a reach, and can't beat 400 m in a day.
pub const creeping_boat = Boat {
  ..plain_boat,
  polar: Polar { ..plain_boat.polar, closest_angle: 85, close_hauled: 0.1, beam_reach: 0.1 },
}

pub const open_water = Bay {
  shore: [point(0, 0), point(1000, 0), point(1000, 700), point(0, 700)],
  shoals: [],
  jetty: point(100, 550),
}

// A beat of 400 m and the run back, which take `pointing_boat` 417 s and 322 s.
pub const there_and_back = Setup {
  weather: northerly,
  buoys: [Buoy { id: 0, at: point(500, 550) }, Buoy { id: 1, at: point(500, 150) }],
  boats: [pointing_boat],
  allowance: Allowance { waiting_minutes: 10, margin_percent: 20 },
  safety_boat: SafetyBoat { station: point(600, 350), range: 400, knots: 10 },
  bay: open_water,
}

// A lap of two reaches, which takes 216 s, and a waypoint 400 m upwind of its first buoy. The way
// out is the run of `there_and_back` and the way home is its beat, so they take 322 s and 417 s.
pub const with_a_beat_home = Setup {
  ..there_and_back,
  buoys: [Buoy { id: 0, at: point(500, 550) }, Buoy { id: 1, at: point(700, 550) }],
  waypoints: [point(500, 150)],
}

pub fn with_rock(setup: Setup, at: Place) -> Setup {
  rock = Shoal { id: 1, name: "The Rock", corners: [at], reach: 10 }
  Setup { ..setup, bay: Bay { ..setup.bay, shoals: [rock] } }
}

// A straight coast down the west of the chart, with open water everywhere else. The points above
// and below keep the curve straight from 200 to 500 m south.
pub fn with_west_coast(setup: Setup, x: Int) -> Setup {
  coast: List<Place> = [700, 600, 500, 200, 100, 0].map(y => point(x, y))
  shore = coast + [point(1000, 0), point(1000, 700)]
  Setup { ..setup, bay: Bay { ..setup.bay, shore } }
}

// The beat of `there_and_back`, moved to this many meters from the chart's western edge.
pub fn beat_at(x: Int) -> Setup {
  Setup {
    ..there_and_back,
    buoys: [Buoy { id: 0, at: point(x, 550) }, Buoy { id: 1, at: point(x, 150) }],
  }
}
