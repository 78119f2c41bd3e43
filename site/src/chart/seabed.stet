// The printed part of the chart: the water, the shallows and the land.
import ../rules/bay { Bay, Place, Shoal, chart_height, chart_width, foreshore }
import ./shapes { outline, ring }

// Its children are drawn on the water, and under the land.
pub view Water(bay: Bay, children: view()) {
  live coast = ring(bay.coastline())

  <rect class="water" width={chart_width} height={chart_height}/>
  for x in 100..chart_width by 100 {
    <line class="grid" x1={x} x2={x} y1="0" y2={chart_height}/>
  }
  for y in 100..chart_height by 100 {
    <line class="grid" x1="0" x2={chart_width} y1={y} y2={y}/>
  }
  children()
  <path class="foreshore" d={@coast} stroke-width={2 * foreshore}/>
  <path class="land" d="M-500,-500H1500V1200H-500Z{@coast}"/>
}

pub view ShoalShape(shoal: Shoal, is_flagged: Bool) {
  live edge = outline(shoal.patch())
  live center = shoal.middle()

  <g class="shoal" class.flagged={is_flagged}>
    <path class="bank" d={@edge}/>
    <path d={@edge} fill="url(#stipple)"/>
    <text class="place-name" x={@center.x} y={@center.y}>{shoal.title()}</text>
  </g>
}

pub view Stipple() {
  <pattern id="stipple" width="9" height="9" patternUnits="userSpaceOnUse">
    <circle class="sand" cx="2" cy="2" r="0.9"/>
    <circle class="sand" cx="6.5" cy="6.5" r="0.9"/>
  </pattern>
}

pub view Jetty(at: Place) {
  <g class="landmark" transform="translate({at.x} {at.y})">
    <path class="jetty" d="M-14,-4H12V-11H19V11H12V4H-14Z"/>
    <text class="caption" y="24">"Jetty"</text>
  </g>
}

pub view ScaleBar() {
  <g class="scale" transform="translate(18 680)">
    <path d="M0,-6V0H100V-6M50,0V-4"/>
    <text x="50" y="-11">"100 m"</text>
  </g>
}
