// All that the coach enters. It's saved and undone as one value.
import json { Json }
import ./bay { Bay, Place }
import ./boat { Boat }
import ./laps { Allowance }
import ./weather { Weather }

pub const fewest_buoys = 2
pub const most_buoys = 8
pub const most_waypoints = 4

pub type BuoyId = Int where 0 <= it < most_buoys

pub data Buoy { key id: BuoyId, at: Place }
pub Buoy is Json

// A lap starts at the first buoy, goes round the others in order, and ends where it began.
pub type Course = List<Buoy>
  where fewest_buoys <= it.size <= most_buoys and Set.of(it.map(buoy => buoy.id)).size == it.size

// Boats are towed between the jetty and the first waypoint. They sail out through the others to the
// first buoy, and home in reverse.
pub type Route = List<Place> where it.size <= most_waypoints

pub type Fleet = List<Boat> where Set.of(it.map(boat => boat.id)).size == it.size

pub type SafetyRange = Int where 50 <= it <= 2000
pub type SafetySpeed = Int where 1 <= it <= 40

// `range` is the farthest, in meters, that the coach wants anyone to be from it.
pub data SafetyBoat { station: Place, range: SafetyRange, knots: SafetySpeed }
pub SafetyBoat is Json

pub type WindLimit = Int where 1 <= it <= 40

pub data Setup {
  weather: Weather,
  buoys: Course,
  boats: Fleet,
  allowance: Allowance,
  safety_boat: SafetyBoat,
  bay: Bay,
  // The strongest wind that the coach will race in, in knots.
  wind_limit: WindLimit = 15,
  waypoints: Route = [],
  // In a pursuit the slowest boat starts first, and the others chase it.
  is_pursuit: Bool = false,
}

pub Setup is Json

// This goes by the wind that was entered, and not by the one that the boats feel.
pub fn Setup.is_too_windy(self) -> Bool { @weather.wind_knots > @wind_limit }

// Without one, the trips out and home aren't worked out.
pub fn Setup.has_route(self) -> Bool { not @waypoints.is_empty() }

// A buoy keeps its letter when the order changes.
pub fn Buoy.letter(self) -> Text { "ABCDEFGH"[@id..@id + 1] }
