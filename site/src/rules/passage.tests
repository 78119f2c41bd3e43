import ./boat { Boat, Polar }
import ./geometry { along, point }
import ./knots
import ./samples { northerly, plain_boat, pointing_boat }
import ./weather { Weather }

const start = point(0, 0)

fn passage_to(to: Point, weather: Weather = northerly, boat: Boat = plain_boat) -> Passage {
  sail(Helm(boat, weather), start, to) else panic("the boat can't get there")
}

test "a beam reach is sailed straight, and rounding the buoy costs one turn" {
  passage = passage_to(point(500, 0))
  expect passage.style == :straight and passage.main_heading() == 90 and passage.corners.is_empty()

  // 500 m at 4 knots takes 242.98 s.
  expect passage.seconds == 243 + 10
}

test "a leg into the wind is a zigzag at the boat's closest angle" {
  passage = passage_to(point(0, -400), boat: pointing_boat)
  expect passage.style == :beat
  expect passage.boards().map(board => board.heading) == [315, 45, 315, 45, 315]
  expect passage.corners == [point(-200, -200), point(200, -200)]
  expect passage.track(start).filter_map(place => place.point())
    == [start, point(-50, -50), point(50, -150), point(-50, -250), point(50, -350), point(0, -400)]

  // 565.7 m at 3 knots takes 366.5 s, and there are four tacks and a buoy.
  expect passage.seconds == 367 + 5 * 10
}

test "a boat bears away from its closest angle if that gains more to windward" {
  // At 61° it makes 2.067 knots, of which 1.002 are to windward. At 60° just 1.000 are.
  expect passage_to(point(0, -400)).second.heading == 61
}

test "a boat that's slow on a run gybes downwind" {
  skiff = Boat { ..plain_boat, polar: Polar { ..plain_boat.polar, broad_reach: 6.0, run: 2.0 } }
  passage = passage_to(point(0, 400), boat: skiff)

  // At 138° it makes 4.261 knots down the wind, against 4.243 at 135° and 2 on a run.
  expect passage.style == :gybe and (passage.first.heading, passage.second.heading) == (222, 138)
  expect passage.corners == [point(-180, 200), point(180, 200)]

  // 400 m at 4.261 knots takes 182.5 s, and there are four gybes and a buoy.
  expect passage.seconds == 183 + 5 * 10
}

test "a boat aims upstream to hold a straight line across a current" {
  // A knot of current from the west shifts the breeze to 006°. The boat then runs at about 2.8
  // knots, and has to aim 21° to the west to cancel the current.
  passage =
    passage_to(point(0, 400), Weather { ..northerly, current_toward: 90, current_knots: 1.0 })
  expect passage.style == :straight and passage.main_heading() == 202
}

test "a boat can't beat against a strong current, or sail in a calm" {
  ebb = Weather { ..northerly, current_toward: 180, current_knots: 1.5 }
  expect sail(Helm(plain_boat, ebb), start, point(0, -400)) is none
  expect sail(Helm(plain_boat, ebb), start, point(0, 400)) is not none
  expect sail(Helm(plain_boat, Weather { ..northerly, wind_knots: 0 }), start, point(400, 0))
    is none
}

test "a leg of no length takes one turn" { expect passage_to(start).seconds == 10 }

test "a leg of no length in a current takes the time to win back its turn's drift too" {
  // A knot for 10 s is 5 m. The boat runs back at 2.5 knots less the current's 1, and a little more
  // for the wind that the current adds, in 6 s.
  flood = Weather { ..northerly, current_toward: 0, current_knots: 1.0 }
  expect passage_to(start, flood).seconds == 10 + 6
}

test "a drift that ends at the buoy by itself leaves the leg's time as it was" {
  // The turn's drift is the leg's 5 m, which take 3 s to sail with the current.
  ebb = Weather { ..northerly, current_toward: 180, current_knots: 1.0 }
  expect passage_to(point(0, 5), ebb).seconds == 3 + 10
}

type Offset = Int where -1200 <= it <= 1200

test "the boards reach the buoy, and none points too high" (
  boat: Boat,
  weather: Weather,
  x: Offset,
  y: Offset,
) {
  passage = sail(Helm(boat, weather), start, point(x, y)) else return
  expect passage.track(start).last()?.point() == point(x, y)

  // This takes the boat's own motion from the track that's drawn, without trusting its heading.
  drift = weather.current().times(1852.0 / 3600.0)
  for leg in passage.boards() {
    through_water = leg.run.minus(drift.times(leg.seconds))
    if through_water.length() < 0.01 { continue }
    for wind in [weather.wind_from, weather.breeze().from] {
      cosine = through_water.dot(along(wind, 1.0)) / through_water.length()
      expect cosine <= F64(boat.polar.closest_angle).to_radians().cos() + 1e-6
    }
  }
}

type Stream = Int where 0 <= it <= 8

test "no pair of headings is much quicker than the chosen passage" (
  wind_from: Bearing,
  current_toward: Bearing,
  tenths: Stream,
  course: Bearing,
) {
  weather = Weather {
    wind_from,
    wind_knots: 10,
    current_toward,
    current_knots: knots.Knots.units(tenths),
  }

  helm = Helm(Boat { ..pointing_boat, turn_seconds: 0 }, weather)
  to = along(course, 600.0).point() else panic("600 m is within the horizon")
  chosen = sail(helm, start, to) else panic("this boat can outsail the current")
  for one in 0..360 by 6 {
    for other in one + 3..360 by 6 {
      rival = mix(helm, 0, :beat, one, other, start, to) else continue
      expect F64(chosen.seconds) <= F64(rival.seconds) * 1.03
    }
  }
}

test "a boat that's slowest on a beam reach may be given more time than a stranger zigzag needs" {
  polar = Polar {
    closest_angle: 45,
    close_hauled: 4.0,
    beam_reach: 3.0,
    broad_reach: 4.0,
    run: 4.0,
  }

  helm = Helm(
    Boat { ..plain_boat, polar },
    Weather { ..northerly, current_toward: 90, current_knots: 2.0 },
  )
  to = point(-260, -150)
  chosen = sail(helm, start, to) else panic("this boat can outsail the current")

  // Both of these headings are on starboard tack.
  rival =
    mix(helm, helm.turn_seconds, :beat, 258, 299, start, to) else panic("these headings lead there")
  expect chosen.style == :straight and chosen.seconds > rival.seconds + 60
}

test "a current that runs with the wind takes some of its strength" {
  // The boat feels 8.1 knots, so it makes 0.9 of its 4 on a beam reach.
  helm = Helm(plain_boat, Weather { ..northerly, current_toward: 180, current_knots: 1.9 })
  made_good = helm.made_good(90).times(3600.0 / 1852.0)
  expect made_good.x.is_near(3.6, 1e-9) and made_good.y.is_near(1.9, 1e-9)
}
