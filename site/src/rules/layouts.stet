// Standard courses, and a search for a place and a size at which one suits the day.
import ./bay { chart_height, chart_width, is_on_chart }
import ./compass { turned }
import ./geometry { Point, Vector, along, point }
import ./hazards { Waters }
import ./hull { hull }
import ./patch { Patch }
import ./plan { Plan, plan }
import ./safety { best_station }
import ./setup { Buoy, SafetyBoat, Setup }

// Each buoy is given as (across the wind, up the wind), for a course whose first leg is 1 long.
pub table Layout | title: Str    | marks: List<(F64, F64)> {
  up_and_down    | "Up and down" | [(0.0, -0.5), (0.0, 0.5)]
  triangle       | "Triangle"    | [(0.3, -0.5), (0.3, 0.5), (-0.6, 0.0)]
  box            | "Box"         | [(0.45, -0.5), (0.45, 0.5), (-0.45, 0.45), (-0.45, -0.45)]
  reaches        | "Two reaches" | [(0.5, 0.0), (-0.5, 0.0)]
}

const chart_center = point(chart_width / 2, chart_height / 2)

// The lengths that are tried for a course's first leg, in meters.
const longest_first_leg = 450
const shortest_first_leg = 75
const first_leg_step = 25

// The places that are tried for a course's middle are this many meters apart, on a grid that has
// the chart's own middle.
const center_spacing = 40

// The largest course of this layout that's square to the wind, clear of the shallows and short
// enough for two laps, or else for one. The trips count toward the time, but their flags don't stop
// it. The safety boat is moved to suit it.
pub fn lay_out(setup: Setup, layout: Layout) -> Setup? {
  claim if result is some(laid) {
    race = plan(laid)
    moves_only_the_course(laid, setup)
      and (every leg in race.legs.lap { not leg.is_flagged() })
      and (race.entries.is_empty() or race.laps is not none)
  }

  for laps in [2, 1] {
    for first_leg in reverse shortest_first_leg..=longest_first_leg by first_leg_step {
      if try_size(setup, layout, F64(first_leg), laps) is some(laid) { return laid }
    }
  }

  none
}

// A course mustn't be made to suit by losing a shoal, a sailor, the margin or the wind's limit, or
// by changing the route or the kind of start.
spec fn moves_only_the_course(laid: Setup, setup: Setup) -> Bool {
  laid.weather == setup.weather
    and laid.boats == setup.boats
    and laid.allowance == setup.allowance
    and laid.bay == setup.bay
    and laid.wind_limit == setup.wind_limit
    and laid.waypoints == setup.waypoints
    and laid.is_pursuit == setup.is_pursuit
    and laid.safety_boat == SafetyBoat { ..setup.safety_boat, station: laid.safety_boat.station }
}

// With nobody racing, there's no limit to fit.
fn has_time_for(race: Plan, laps: Int) -> Bool {
  race.entries.is_empty() or (race.laps else 0) >= laps
}

fn is_sound(setup: Setup, laps: Int) -> Bool {
  race = plan(setup)
  not race.legs.lap.any(leg => leg.is_flagged()) and has_time_for(race, laps)
}

fn try_size(setup: Setup, layout: Layout, first_leg: F64, laps: Int) -> Setup? {
  claim if result is some(laid) { is_sound(laid, laps) and moves_only_the_course(laid, setup) }

  // A lap's times and areas are the same anywhere in the bay, so one plan serves for every place.
  // The trips' aren't, so they're left out until there's a place to try.
  centered = try placed(setup, layout, first_leg, chart_center)
  race = plan(Setup { ..centered, waypoints: [] })
  if not has_time_for(race, laps) { return none }

  for aim in aims(centered) {
    center = try clear_center(race.legs.lap.map(leg => leg.area), aim, setup)
    var laid = placed(setup, layout, first_leg, center) else continue
    outing = plan(laid)
    if not has_time_for(outing, laps) { continue }
    if best_station(outing, laid.bay) is some(station) { laid.safety_boat.station = station }
    if is_sound(laid, laps) { return laid }
  }

  none
}

// Where to try the middle of a course that's now in the middle of the chart. If the trips there are
// too long, they're shortest with the first buoy on the last waypoint.
fn aims(centered: Setup) -> List<Point> {
  last = centered.waypoints.last() else return [chart_center]
  start = centered.buoys[0].at
  [chart_center, point(chart_center.x + last.x - start.x, chart_center.y + last.y - start.y)]
}

fn placed(setup: Setup, layout: Layout, first_leg: F64, center: Point) -> Setup? {
  wind = setup.weather.breeze().from
  var buoys = List<Buoy>()
  for id, (across, up) in layout.marks {
    offset =
      try along(turned(wind, 90), across * first_leg).plus(along(wind, up * first_leg)).point()
    at = point(center.x + offset.x, center.y + offset.y)
    if not is_on_chart(at) { return none }
    buoys.push(Buoy { id, at })
  }

  Setup { ..setup, buoys }
}

// The nearest place to `aim` that the middle of the chart could move to, with these areas, for them
// to be in deep water.
fn clear_center(areas: [Patch], aim: Point, setup: Setup) -> Point? {
  var centers = List<Point>()
  for x in chart_center.x % center_spacing..chart_width by center_spacing {
    for y in chart_center.y % center_spacing..chart_height by center_spacing {
      centers.push(point(x, y))
    }
  }

  outlines = areas.map(area => Patch { corners: hull(area.corners), reach: area.reach })
  waters = Waters(setup.bay)
  centers.sorted_by(center => aim.meters_to(center)).first_where(center => {
    outlines.all(
      area => shifted(area, chart_center.to(center)) is some(moved) and waters.is_clear(moved)
    )
  })
}

// This is none if a corner would be over the horizon.
fn shifted(area: Patch, shift: Vector) -> Patch? {
  corners = area.corners.filter_map(corner => corner.vector().plus(shift).point())
  if corners.size < area.corners.size { return none }
  Patch { corners, reach: area.reach }
}
