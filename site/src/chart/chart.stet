// The chart, with its layers from the seabed up.
import ../rules/bay { Bay, chart_height, chart_width }
import ../rules/plan { Plan }
import ../rules/setup { Setup }
import ../state
import ./bay_handles { BayHandles }
import ./course { BuoyMark, Hatching, LegLine, MeetingZone, SailingArea, Tracks }
import ./dragging { Handle }
import ./frame { Frame }
import ./playback { SailingBoats }
import ./rose { Rose, WindStreaks }
import ./route { RouteLines, TripAreas, WaypointMark }
import ./safety_boat { Cover, SafetyBoatMark }
import ./seabed { Jetty, ScaleBar, ShoalShape, Stipple, Water }

// The bay itself can be changed only while `is_surveying`, so that a slip can't move the shallows.
pub view Chart(is_surveying: Bool) {
  <Frame><Drawing is_surveying={is_surveying}/></Frame>
  <p id="chart-help" class="sr-only">
    "Drag it, or use the arrow keys. Hold Shift for larger steps."
  </p>
}

view Drawing(is_surveying: Bool) {
  <svg
    class="chart"
    class.surveying={is_surveying}
    viewBox="0 0 {chart_width} {chart_height}"
    role="group"
    aria-label="Chart of the bay"
    on.pointerdown={dragging.begin(event)}
    on.pointermove={dragging.follow(event)}
    on.pointerup={dragging.finish(event)}
    on.pointercancel={dragging.cancel()}
  >
    <defs><Stipple/><Hatching/></defs>
    <Water bay={state.current.bay}>
      if state.current.weather.wind_knots > 0 {
        <WindStreaks from={state.current.weather.wind_from}/>
      }
    </Water>
    <Race race={state.race} bay={state.current.bay}/>
    <Cover boat={state.current.safety_boat} farthest={state.most_remote?.1}/>
    <ScaleBar/>
    <Jetty at={state.current.bay.jetty}/>
    <Pieces setup={state.current}/>
    <SailingBoats/>
    if is_surveying { <BayHandles bay={state.current.bay}/> }
  </svg>
}

// The shallows go over the shading, so that it can never hide them.
view Race(race: Plan, bay: Bay) {
  live all_legs = race.legs.in_order()

  <TripAreas race={race}/>
  <g class="areas">
    for index, leg in race.legs.lap key index { <SailingArea leg={leg}/> }
  </g>
  for index, meeting in state.meetings key index { <MeetingZone meeting={meeting}/> }
  for shoal in bay.shoals {
    <ShoalShape shoal={shoal} is_flagged={@all_legs.any(leg => leg.hazards.shoals.has(shoal))}/>
  }
  <RouteLines race={race} jetty={bay.jetty}/>
  for entry in race.entries key entry.boat.id {
    <Tracks entry={entry} stage={:lap} legs={race.legs.lap}/>
  }
  <g class="legs">
    for index, leg in race.legs.lap key index { <LegLine leg={leg}/> }
  </g>
}

// What can be dragged at any time.
view Pieces(setup: Setup) {
  <Rose weather={setup.weather}/>
  <Handle
    piece={:safety_boat}
    label="Safety boat's station"
    at={setup.safety_boat.station.vector()}
  >
    <SafetyBoatMark/>
  </Handle>
  for index, buoy in setup.buoys {
    <Handle piece={:buoy(buoy.id)} label="Buoy {buoy.letter()}" at={buoy.at.vector()}>
      <BuoyMark buoy={buoy} is_start={index == 0}/>
    </Handle>
  }

  // These go on top, since a new one may be put on the first buoy.
  for index, place in setup.waypoints key index {
    <Handle piece={:waypoint(index)} label="Waypoint {index + 1}" at={place.vector()}>
      <WaypointMark number={index + 1}/>
    </Handle>
  }
}
