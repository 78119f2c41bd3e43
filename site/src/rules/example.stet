// The setup that a first visit shows. The bay and the sailors are made up.
import ./bay { Bay, Shoal }
import ./boat { Boat, Polar, TimeLimit, TurnSeconds }
import ./geometry { point }
import ./laps { Allowance }
import ./setup { Buoy, SafetyBoat, Setup }
import ./weather { Weather }

// Rough figures for boats that adaptive programs often sail, for a coach to start from.
pub table Model | title: Str      | polar: Polar                  | turn_seconds: TurnSeconds {
  hansa_303     | "Hansa 303"     | polar(50, 2.3, 3.2, 3.1, 2.6) | 12
  liberty       | "Hansa Liberty" | polar(47, 2.8, 3.9, 3.7, 3.1) | 10
  martin_16     | "Martin 16"     | polar(43, 3.4, 4.6, 4.4, 3.7) | 10
  venture       | "RS Venture"    | polar(46, 3.3, 4.9, 4.9, 3.8) | 12
  challenger    | "Challenger"    | polar(53, 3.6, 6.0, 5.8, 3.6) | 20
}

fn polar(
  closest_angle: boat.ClosestAngle,
  close_hauled: boat.BoatSpeed,
  beam_reach: boat.BoatSpeed,
  broad_reach: boat.BoatSpeed,
  run: boat.BoatSpeed,
) -> Polar {
  Polar { closest_angle, close_hauled, beam_reach, broad_reach, run }
}

pub fn Model.boat(self, id: Int, sailor: Str, limit_minutes: TimeLimit) -> Boat {
  Boat { id, sailor, model: @title, polar: @polar, turn_seconds: @turn_seconds, limit_minutes }
}

const example_bay = Bay {
  shore: [
    point(150, 700), point(135, 615), point(70, 545), point(60, 430), point(95, 320),
    point(65, 205), point(120, 95), point(250, 50), point(385, 75), point(505, 38),
    point(650, 62), point(735, 140), point(785, 225), point(885, 265), point(940, 350),
    point(910, 450), point(945, 535), point(1000, 580), point(1000, 700),
  ],
  shoals: [
    Shoal {
      id: 0,
      name: "Heron Bank",
      corners: [point(160, 175), point(235, 125), point(195, 205)],
      reach: 28,
    },
    Shoal {
      id: 1,
      name: "The Knuckle",
      corners: [point(770, 420), point(805, 400), point(795, 455)],
      reach: 32,
    },
    Shoal {
      id: 2,
      name: "Mussel Bar",
      corners: [point(245, 625), point(320, 622), point(385, 655)],
      reach: 22,
    },
  ],
  jetty: point(66, 480),
}

pub const example = Setup {
  weather: Weather { wind_from: 350, wind_knots: 9, current_toward: 80, current_knots: 0.3 },
  buoys: [
    Buoy { id: 0, at: point(540, 540) },
    Buoy { id: 1, at: point(480, 200) },
    Buoy { id: 2, at: point(235, 420) },
  ],
  boats: [
    Model.hansa_303.boat(0, "Dana", 60),
    Model.liberty.boat(1, "Marcus", 45),
    Model.martin_16.boat(2, "Priya", 60),
    Model.challenger.boat(3, "Tom", 75),
  ],
  allowance: Allowance { waiting_minutes: 3, margin_percent: 15 },
  safety_boat: SafetyBoat { station: point(400, 400), range: 400, knots: 12 },
  bay: example_bay,
  waypoints: [point(126, 488)],
}
