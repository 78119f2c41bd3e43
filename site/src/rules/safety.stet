// How far the boats get from the safety boat, which waits at one station. It escorts the fleet out,
// so only the race and the trip home count.
import ./bay { Bay, Place, chart_height, chart_width }
import ./entry { Entry }
import ./geometry { Point, point }
import ./hazards { Waters }
import ./hull { hull }
import ./knots { meters_a_second_per_knot }
import ./patch { Patch }
import ./plan { Plan }
import ./setup { SafetyBoat }

// A station needs this many meters of deep water all round it.
const swinging_room = 10

// The best station is at least this many meters from each buoy, where it would be in the way.
const buoy_clearance = 40

// The search for it tries places that are this many meters apart.
const station_spacing = 10

// The place on a boat's way round and home that's farthest from the station, and how far that is.
pub data Farthest { at: Point, meters: Int }

// A boat may tack anywhere between its corners, so this is the worst case. It's none if the boat
// can't get round.
pub fn farthest(entry: Entry, race: Plan, station: Point) -> Farthest? {
  if entry.seconds(:lap) is none { return none }
  marks = race.legs.lap.map(leg => Point { ..leg.from.at })
    + race.legs.home.map(leg => Point { ..leg.to.at })
  corners = (entry.passages.lap + entry.passages.home).flat_map(passage => passage?.corners else [])
  farthest_of(marks + corners, station)
}

// The sailor who may get the farthest away, if anyone can get round.
pub fn most_remote(race: Plan, station: Point) -> (Text, Farthest)? {
  race.entries
    .filter_map(entry => some((entry.boat.sailor, try farthest(entry, race, station))))
    .max_by(((_, reached)) => reached.meters)
}

fn farthest_of(places: [Point], station: Point) -> Farthest? {
  at = try places.max_by(place => station.to(place).length())
  Farthest { at, meters: station.to(at).length().ceil().to_int_clamped() }
}

// This is in a straight line, and leaves out the time to get going.
pub fn seconds_to_cover(meters: Int, boat: SafetyBoat) -> Int {
  (F64(meters) / (F64(boat.knots) * meters_a_second_per_knot)).ceil().to_int_clamped()
}

pub fn is_deep(place: Place, waters: Waters) -> Bool {
  waters.is_clear(Patch { corners: [place], reach: swinging_room })
}

// The place in deep water, and clear of the buoys, from which the farthest boat is nearest.
pub fn best_station(race: Plan, bay: Bay) -> Place? {
  outline = hull((race.legs.lap + race.legs.home).flat_map(leg => leg.area.corners))
  var places = List<Place>()
  for x in station_spacing..chart_width by station_spacing {
    for y in station_spacing..chart_height by station_spacing {
      if race.legs.lap.all(leg => leg.from.at.meters_to(point(x, y)) >= buoy_clearance) {
        places.push(point(x, y))
      }
    }
  }

  waters = Waters(bay)
  ranked = places.map(place => (farthest_of(outline, place)?.meters else 0, place))
  ranked.sorted_by(it => it.0).first_where(it => is_deep(it.1, waters))?.1
}
