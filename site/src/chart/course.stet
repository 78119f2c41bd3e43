// The race on the chart: each leg's sailing area, and each boat's track.
import ../rules/entry { Entry }
import ../rules/setup { Buoy }
import ../rules/stages { Stage }
import ../rules/streams { Meeting }
import ../rules/survey { Leg }
import ./shapes { outline, polyline }

pub view SailingArea(leg: Leg) {
  <path class="area" class.flagged={leg.is_flagged()} d={outline(leg.area)}/>
}

pub view MeetingZone(meeting: Meeting) {
  <polygon class="meeting-zone" fill="url(#hatching)" points={polyline(meeting.zone)}/>
}

pub view Hatching() {
  <pattern
    id="hatching"
    width="7"
    height="7"
    patternUnits="userSpaceOnUse"
    patternTransform="rotate(20)"
  >
    <rect class="hatch" width="2.5" height="7"/>
  </pattern>
}

// The straight line between two marks, with an arrow for the way that it's sailed.
pub view LegLine(leg: Leg) {
  live (from, to) = (leg.from.at, leg.to.at)
  live arrow = @from.vector().toward(@to.vector(), 0.38)

  <g class="leg">
    <line x1={@from.x} y1={@from.y} x2={@to.x} y2={@to.y}/>
    <path
      d="M0,-10L7,7L0,3L-7,7Z"
      transform="translate({@arrow.x} {@arrow.y}) rotate({leg.bearing()})"
    />
  </g>
}

pub view Tracks(entry: Entry, stage: Stage, legs: [Leg]) {
  <g class="tracks boat-{entry.boat.color()}">
    for index, leg in legs key index {
      if entry.passages.of(stage).get(index) is some(some(passage)) and passage.style != :straight {
        <polyline points={polyline(passage.track(leg.from.at))}/>
      }
    }
  </g>
}

pub view BuoyMark(buoy: Buoy, is_start: Bool) {
  <g class="buoy" class.start={is_start}>
    <circle class="grip" r="26"/>
    <circle class="float" r="15"/>
    <text class="letter">{buoy.letter()}</text>
    if is_start { <text class="caption" y="33">"Start and finish"</text> }
  </g>
}
