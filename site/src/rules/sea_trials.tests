// Sails each estimate with a plain model of a boat. The model follows README.md, and does its own
// arithmetic.
import ./bay { Place, is_on_chart }
import ./boat { Boat, Polar }
import ./compass { Bearing }
import ./example { Model }
import ./geometry { Point, Vector, point }
import ./helm { Helm }
import ./knots { Knots }
import ./passage { Passage, sail }
import ./plan { plan }
import ./samples { northerly, plain_boat, pointing_boat, there_and_back, with_rock }
import ./setup { Buoy, Setup }
import ./weather { Weather }

// In meters, or in meters a second.
data Motion { east: F64, north: F64 }

fn toward(degrees: Int, size: F64) -> Motion {
  radians = F64(degrees) * 3.141592653589793 / 180.0
  Motion { east: size * radians.sin(), north: size * radians.cos() }
}

fn Motion.then(self, velocity: Motion, seconds: F64) -> Motion {
  Motion { east: @east + velocity.east * seconds, north: @north + velocity.north * seconds }
}

fn Motion.speed(self) -> F64 { @east.hypot(@north) }
fn Motion.miss(self, place: Point) -> F64 { (@east - F64(place.x)).hypot(@north + F64(place.y)) }

fn knots_of(speed: Knots) -> F64 { F64(speed.units) / 10.0 }

// The direction that the wind comes from on the moving water, to the nearest degree, and its knots.
fn felt_wind(weather: Weather) -> (Int, F64) {
  water = toward(weather.current_toward, knots_of(weather.current_knots))
  air = toward(weather.wind_from + 180, F64(weather.wind_knots)).then(water, -1.0)
  strength = air.speed()
  if strength < 0.05 { return (weather.wind_from, 0.0) }
  exact = air.east.atan2(air.north).to_degrees() + 180.0

  // Halfway between two degrees either is the nearest, so the model goes along with the page there.
  nearest = [-1e-9, 1e-9].map(nudge => (exact + nudge).round().to_int_clamped() % 360)
  (if nearest[0] == weather.breeze().from { nearest[0] } else { nearest[1] }, strength)
}

fn degrees_off(heading: Int, wind_from: Int) -> Int {
  ((heading - wind_from + 540) % 360 - 180).abs()
}

fn polar_knots(polar: Polar, angle: Int) -> F64 {
  angles = [Int(polar.closest_angle), 90, 135, 180]
  speeds = [polar.close_hauled, polar.beam_reach, polar.broad_reach, polar.run].map(knots_of)
  above = max(angles.count(entered => entered < angle), 1)
  (before, after) = (F64(angle - angles[above - 1]), F64(angles[above] - angle))
  (speeds[above - 1] * after + speeds[above] * before) / (before + after)
}

// Whether a heading is far enough from the wind ashore and the one that's felt, neither rounded.
fn is_clear_of_the_wind(boat: Boat, weather: Weather, heading: Int) -> Bool {
  (bow, ashore) = (toward(heading, 1.0), toward(weather.wind_from, 1.0))
  water = toward(weather.current_toward, knots_of(weather.current_knots))
  felt = water.then(ashore, F64(weather.wind_knots))
  [ashore, if felt.speed() < 0.05 { ashore } else { felt }].all(wind => {
    ahead = bow.east * wind.east + bow.north * wind.north
    aside = bow.east * wind.north - bow.north * wind.east
    aside.abs().atan2(ahead).to_degrees() >= F64(boat.polar.closest_angle) - 1e-9
  })
}

// The velocity over the ground, which is none on a heading that's too close to either wind.
fn velocity(boat: Boat, weather: Weather, heading: Int) -> Motion? {
  if not is_clear_of_the_wind(boat, weather, heading) { return none }
  (felt_from, felt_knots) = felt_wind(weather)
  entered = polar_knots(boat.polar, degrees_off(heading, felt_from))
  ceiling = if entered > 10.0 { felt_knots * entered / 10.0 } else { felt_knots }
  speed = min(entered * min((felt_knots / 10.0).sqrt(), 1.2), ceiling)
  drift = toward(weather.current_toward, knots_of(weather.current_knots) * 1852.0 / 3600.0)
  drift.then(toward(heading, speed), 1852.0 / 3600.0)
}

// The time on each of two velocities, if what one loses to the side of the line the other wins
// back.
fn split(one: Motion, other: Motion, to: Point) -> (F64, F64)? {
  (east, north) = (F64(to.x), F64(-to.y))
  [aside, back] = [one, other].map(it => it.east * north - it.north * east) else never
  [ahead, onward] = [one, other].map(it => it.east * east + it.north * north) else never
  if (aside - back).abs() < 1e-12 { return none }
  share = back / (back - aside)
  gain = ahead * share + onward * (1.0 - share)
  if gain <= 0.0 or not (-1e-12 <= share <= 1.0 + 1e-12) { return none }
  total = (east * east + north * north) / gain
  (total * share, total * (1.0 - share))
}

// The whole seconds that a way spends under sail, and stopped in its turns.
data Way { sailing: F64, turning: F64 }

fn Way.seconds(self) -> F64 { @sailing + @turning }

// The quickest of holding a line, tacking and gybing, if turns lost no ground. What's rounded up
// gets `slack` first, since it may be a whole number.
fn model_way(boat: Boat, weather: Weather, to: Point, slack: F64) -> Way {
  velocities = List.filled_by(360, heading => velocity(boat, weather, heading))
  wind = felt_wind(weather).0
  var pairs = List.filled_by(360, heading => (velocities[heading], velocities[(heading + 1) % 360]))
  for goal in [toward(wind, 1.0), toward(wind + 180, 1.0)] {
    best = [-1, 1].map(side => {
      List
        .filled_by(181, angle => velocities[(wind + 360 + side * angle) % 360])
        .filter_map(it => it)
        .max_by(it => it.east * goal.east + it.north * goal.north)
    })

    pairs.push((best[0], best[1]))
  }

  var quickest = Way { sailing: F64.infinity(), turning: 0.0 }
  for index, pair in pairs {
    (some(one), some(other)) = pair else continue
    (one_time, other_time) = split(one, other, to) else continue
    shorter_run = min(one.speed() * one_time, other.speed() * other_time)
    tacks = if index < 360 {
      0.0
    } else {
      2.0 * (shorter_run / 150.0 + slack).ceil().clamp(1.0, 12.0)
    }

    way = Way {
      sailing: (one_time + other_time + slack).ceil(),
      turning: (tacks + 1.0) * F64(boat.turn_seconds),
    }

    if way.seconds() < quickest.seconds() { quickest = way }
  }

  quickest
}

// The time for a leg, with its drift won back. The point up-current may be halfway between two
// meters, and `nudge` settles which is the nearest.
fn model_seconds(boat: Boat, weather: Weather, to: Point, slack: F64, nudge: F64) -> F64 {
  way = model_way(boat, weather, to, slack)
  drift =
    toward(weather.current_toward, knots_of(weather.current_knots) * 1852.0 / 3600.0 * way.turning)
  up_current = point(
    (F64(to.x) - drift.east + nudge).round().to_int_clamped(),
    (F64(to.y) + drift.north + nudge).round().to_int_clamped(),
  )

  if up_current == start { return way.seconds() }
  least = model_way(Boat { ..boat, turn_seconds: 0 }, weather, up_current, slack).sailing
  way.turning + max(way.sailing, least)
}

const start = point(0, 0)

// No limit is longer than this, so a slower passage is as good as none.
const eight_hours = 8.0 * 3600.0

const slacks = [-1e-6, 1e-6]

fn trial(boat: Boat, weather: Weather, to: Point) {
  found = sail(Helm(boat, weather), start, to)
  if found is some(passage) { sail_it(passage, boat, weather, to) }

  // The model has no line to hold on a leg of no length, which passage.tests tries.
  if to == start { return }
  seconds = min(found.map(passage => F64(passage.seconds)) else eight_hours, eight_hours)
  modeled =
    slacks.flat_map(slack => slacks.map(nudge => model_seconds(boat, weather, to, slack, nudge)))
  expect modeled.any(expected => seconds >= min(expected, eight_hours))
  expect modeled.any(expected => seconds <= expected)
}

fn sail_it(passage: Passage, boat: Boat, weather: Weather, to: Point) {
  origin = Motion { east: 0.0, north: 0.0 }
  var here = origin, under_sail = 0.0
  for index, board in [passage.first, passage.second] {
    moving = velocity(boat, weather, board.heading) else panic("it points too high")
    here = here.then(moving, board.seconds)
    under_sail += board.seconds

    // A corner is rounded to a whole meter each way.
    if passage.style != :straight {
      expect origin.then(moving, board.seconds).miss(passage.corners[index]) < 0.71
    }
  }

  expect here.miss(to) < 0.01

  // Each board ends with a turn.
  boards = passage.boards()
  expect boards.sum(board => board.seconds).is_near(under_sail, 1e-6)
  without_drift = max(under_sail.ceil().to_int_clamped() + boards.size * boat.turn_seconds, 1)
  expect passage.seconds >= without_drift
  expect passage.seconds == without_drift or weather.current_knots > 0.0

  // The drift has no say in which way is taken.
  if to != start {
    seconds = min(F64(without_drift), eight_hours)
    expect seconds >= min(model_way(boat, weather, to, -1e-6).seconds(), eight_hours)
    expect seconds <= model_way(boat, weather, to, 1e-6).seconds()
  }
}

type Offset = Int where -1000 <= it <= 1000

test "any boat in any weather reaches the buoy when the model does" (
  boat: Boat,
  weather: Weather,
  x: Offset,
  y: Offset,
) {
  trial(boat, weather, point(x, y))
}

// Generated boats are mostly freaks, so this makes sure of each kind of passage on ordinary days.
test "ordinary boats beat, reach and gybe as the model does" {
  skiff = Boat { ..plain_boat, polar: Polar { ..plain_boat.polar, broad_reach: 6.0, run: 2.0 } }
  boat = each(plain_boat, skiff, Model.challenger.boat(0, "Tom", 60))
  wind_knots = each(4, 10, 25)
  var styles = Set<passage.Style>()
  for wind_from in 0..360 by 17 {
    current_knots = Knots.units(wind_from % 3 * 4)
    weather = Weather { wind_from, wind_knots, current_toward: wind_from * 7 % 360, current_knots }
    trial(boat, weather, point(310, -420))
    if sail(Helm(boat, weather), start, point(310, -420)) is some(way) { styles.add(way.style) }
  }

  expect styles.has(:straight) and styles.has(:beat) and (boat != skiff or styles.has(:gybe))
}

test "a long beat turns no more than 24 times" {
  ebb = Weather { ..northerly, current_toward: 180, current_knots: 1.6 }
  trial(pointing_boat, ebb, point(0, -700))
  expect sail(Helm(pointing_boat, ebb), start, point(0, -700))?.zigzags == 12
}

test "in a calm, a boat isn't sent on a leg that leads even a little upstream" {
  // The stream makes a faint breeze from 027°, and the buoy is 95° from where it flows.
  calm = Weather { wind_from: 134, wind_knots: 0, current_toward: 27, current_knots: 0.3 }
  expect sail(Helm(pointing_boat, calm), start, point(132, 83)) is none
  trial(pointing_boat, calm, point(132, 83))
}

type LightAir = Int where 0 <= it <= 3
type SlightCurrent = Int where 0 <= it <= 15

// A boat that was entered as faster than the wind is taken at its word, so it's slowed to 10 knots.
fn no_faster_than_the_wind(boat: Boat) -> Boat {
  Polar { closest_angle, close_hauled, beam_reach, broad_reach, run } = boat.polar
  polar = Polar {
    closest_angle,
    close_hauled: min(close_hauled, 10.0),
    beam_reach: min(beam_reach, 10.0),
    broad_reach: min(broad_reach, 10.0),
    run: min(run, 10.0),
  }

  Boat { ..boat, polar }
}

// This owes nothing to the model's speeds. A boat that kept up with the air would have no wind
// left.
test "on no heading does a boat outrun the air that pushes it" (
  boat: Boat,
  weather: Weather,
  wind_knots: LightAir,
  tenths: SlightCurrent,
) {
  light = Weather { ..weather, wind_knots, current_knots: Knots.units(tenths) }
  water = toward(light.current_toward, knots_of(light.current_knots) * 1852.0 / 3600.0)
  air = toward(light.wind_from + 180, F64(wind_knots) * 1852.0 / 3600.0).then(water, -1.0)
  helm = Helm(no_faster_than_the_wind(boat), light)
  for heading in 0..360 {
    made_good = helm.made_good(heading)
    own = Motion { east: made_good.x, north: -made_good.y }.then(water, -1.0)
    expect own.east * air.east + own.north * air.north <= air.speed() * air.speed() + 1e-9
  }
}

test "a heading can be held just when it's far enough from both winds, with nothing rounded" (
  boat: Boat,
  weather: Weather,
) {
  helm = Helm(boat, weather)
  for heading in 0..360 {
    expect helm.can_hold(heading) == is_clear_of_the_wind(boat, weather, heading)
  }
}

test "the wind that's felt is the model's" (weather: Weather) {
  (from, strength) = felt_wind(weather)
  expect weather.breeze().from == from and weather.breeze().knots.is_near(strength, 1e-9)
}

type Percent = Int where 0 <= it <= 100

// Generated currents and turns are mostly too slight to outrun the sea room, so these aren't.
type StrongCurrent = Int where 5 <= it <= 30
type SlowTurn = Int where 30 <= it <= 120

test "a rock is flagged wherever a boat could drift in one turn, on the race or on a trip" (
  wind_from: Bearing,
  current_toward: Bearing,
  tenths: StrongCurrent,
  turn_seconds: SlowTurn,
  ends: [Place; 2],
  into_the_turn: Percent,
) {
  weather = Weather {
    wind_from,
    wind_knots: 15,
    current_toward,
    current_knots: Knots.units(tenths),
  }

  boat = Boat { ..Model.challenger.boat(2, "Tom", 60), turn_seconds }
  buoys = List.filled_by(2, id => Buoy { id, at: ends[id] })
  setup = Setup {
    ..there_and_back,
    weather,
    buoys,
    boats: [plain_boat, boat],
    waypoints: [ends[1]],
  }

  water = toward(current_toward, knots_of(weather.current_knots) * 1852.0 / 3600.0)

  race = plan(setup)
  for index, leg in race.legs.in_order() {
    passage = race.entries[1].passages.in_order()[index] else continue
    turns = passage.corners.map(corner => corner.vector()) + passage.track(leg.from.at)
    for turn in turns[..min(turns.size, 4)] {
      for seconds in [F64(turn_seconds), F64(turn_seconds * into_the_turn) / 100.0] {
        there = Motion { east: turn.x, north: -turn.y }.then(water, seconds)
        rock = Vector { x: there.east, y: -there.north }.point() else continue
        if not is_on_chart(rock) { continue }
        expect plan(with_rock(setup, rock)).legs.in_order()[index].hazards.shoals.size == 1
      }
    }
  }
}
