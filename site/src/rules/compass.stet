// Directions, in whole degrees clockwise from the chart's north.

pub type Bearing = Int where 0 <= it < 360
pub type Angle = Int where 0 <= it <= 180

const point_names: List<Text> = [
  "N", "NNE", "NE", "ENE", "E", "ESE", "SE", "SSE",
  "S", "SSW", "SW", "WSW", "W", "WNW", "NW", "NNW",
]

// A negative number of degrees turns to the left.
pub fn turned(bearing: Bearing, degrees: Int) -> Bearing {
  (bearing + degrees.floor_mod(360)) % 360
}

// The smallest turn, to either side, that leads from one bearing to the other.
pub fn angle_between(from: Bearing, to: Bearing) -> Angle {
  claim (from + result) % 360 == to or (to + result) % 360 == from
  claim every turn in -180..=180 {
    if (from + turn + 360) % 360 == to { turn.abs() >= result }
  }

  gap = (from - to).abs()
  min(gap, 360 - gap)
}

// A bearing as a navigator writes it, such as 045°.
pub fn bearing_text(bearing: Bearing) -> Text { "{bearing.zero_pad(3)}°" }

// The nearest of the sixteen points of the compass, such as NNE.
pub fn point_name(bearing: Bearing) -> Text { point_names[(bearing * 16 + 180) / 360 % 16] }

expect turned(350, 20) == 10 and turned(10, -20) == 350
expect angle_between(350, 20) == 30 and angle_between(90, 270) == 180
expect bearing_text(5) == "005°"
expect point_name(11) == "N" and point_name(12) == "NNE" and point_name(349) == "N"
