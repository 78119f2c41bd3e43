// The compass rose, whose arrows set the wind and the current, and the streaks that show the wind.
import ../rules/bay { chart_height, chart_width }
import ../rules/compass { Bearing, point_name }
import ../rules/geometry { along }
import ../rules/pieces { current_handle, rose_center, wind_handle }
import ../rules/weather { Weather }
import ./dragging { Handle }

pub view Rose(weather: Weather) {
  <g class="rose" transform="translate({rose_center.x} {rose_center.y})">
    <circle class="dial" r="66"/>
    for bearing in 0..360 by 10 {
      <line
        class="tick"
        y1="-66"
        y2={if bearing % 30 == 0 { -58 } else { -62 }}
        transform="rotate({bearing})"
      />
    }
    for quarter, letter in ["N", "E", "S", "W"] key quarter {
      spot = along(quarter * 90, 47.0)
      <text class="cardinal" x={spot.x} y={spot.y}>{letter}</text>
    }
    <path
      class="current-arrow"
      d="M0,0V-56M-7,-44L0,-56L7,-44"
      transform="rotate({weather.current_toward})"
    />
    <path class="wind-arrow" d="M0,-62V26M-9,12L0,28L9,12" transform="rotate({weather.wind_from})"/>
    <text class="caption wind-label" y="96">
      "Wind {point_name(weather.wind_from)}, {weather.wind_knots} kn"
    </text>
  </g>
  <Handle piece={:current} label="Current arrow" at={current_handle(weather)}>
    <circle class="grip" r="18"/>
    <circle class="knob current" r="10"/>
    <path class="knob-art" d="M-6,1q3,-6 6,-1t6,-1"/>
  </Handle>
  <Handle piece={:wind} label="Wind arrow" at={wind_handle(weather)}>
    <circle class="grip" r="20"/>
    <circle class="knob" r="13"/>
    <path class="knob-art" d="M-7,-1H4a3,3 0 1 0 -3,-3M-7,3H1a2.5,2.5 0 1 1 -2.5,2.5"/>
  </Handle>
}

pub view WindStreaks(from: Bearing) {
  <g class="streaks" transform="translate({chart_width / 2} {chart_height / 2}) rotate({from})">
    for row in -5..=5 {
      for column in -4..=4 {
        (x, y) = (column * 140 + row.floor_mod(2) * 70, row * 110)
        <path d="M{x},{y}v26m-4,-7l4,7l4,-7"/>
      }
    }
  </g>
}
