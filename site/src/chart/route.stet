// The way out and home on the chart.

pub view WaypointMark(number: Int) {
  <g class="waypoint">
    <circle class="grip" r="20"/>
    <path class="pin" d="M0,-16L16,0L0,16L-16,0Z"/>
    <text>"{number}"</text>
  </g>
}
