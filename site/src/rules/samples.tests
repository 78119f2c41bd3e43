// Boats and weather whose figures are easy to work with by hand.
import ./boat { Boat, Polar }
import ./weather { Weather }

pub const northerly = Weather { wind_from: 0, wind_knots: 10 }

// In `northerly`, this boat covers 1,852 m in 30 minutes close-hauled, 15 on a beam reach, 20 on a
// broad reach and 24 on a run.
pub const plain_boat = Boat {
  id: 1,
  sailor: "Ann",
  model: "Test",
  polar: Polar {
    closest_angle: 60,
    close_hauled: 2.0,
    beam_reach: 4.0,
    broad_reach: 3.0,
    run: 2.5,
  },
  turn_seconds: 10,
  limit_minutes: 60,
}
