// The way out and home on the chart.
import ../rules/bay { Place }
import ../rules/plan { Plan }
import ./course { LegLine, SailingArea, Tracks }

pub view TripAreas(race: Plan) {
  <g class="trip-areas">
    for index, leg in race.legs.out + race.legs.home key index { <SailingArea leg={leg}/> }
  </g>
}

pub view RouteLines(race: Plan, jetty: Place) {
  first = race.legs.out.first()?.from.at else return

  <g class="route">
    <line class="tow" x1={jetty.x} y1={jetty.y} x2={first.x} y2={first.y}/>
    for entry in race.entries key entry.boat.id {
      <Tracks entry={entry} stage={:out} legs={race.legs.out}/>
      <Tracks entry={entry} stage={:home} legs={race.legs.home}/>
    }
    <g class="out">
      for index, leg in race.legs.out key index { <LegLine leg={leg}/> }
    </g>
    <g class="home">
      for index, leg in race.legs.home key index { <LegLine leg={leg}/> }
    </g>
  </g>
}

pub view WaypointMark(number: Int) {
  <g class="waypoint">
    <circle class="grip" r="20"/>
    <path class="pin" d="M0,-16L16,0L0,16L-16,0Z"/>
    <text>"{number}"</text>
  </g>
}
