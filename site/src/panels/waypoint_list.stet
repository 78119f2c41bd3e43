// The route out and home, under the course that it leads to.
import icons { Icon }
import ../controls { IconButton }
import ../rules/edits
import ../rules/setup { most_waypoints }
import ../rules/survey { Leg }
import ../state
import ./leg_summary { LegSummary }

pub view WaypointList() {
  live count = state.current.waypoints.size

  <p class="hint route-hint">
    if state.current.has_route() {
      "Boats are towed between the jetty and waypoint 1, and sail the rest of the way out and home."
    } else {
      "With no waypoints, the trips out and home aren't worked out."
    }
  </p>
  <ul class="rows" tabindex="-1" aria-label="Waypoints">
    for index, out in state.race.legs.out key index {
      <WaypointRow index={index} out={out} home={state.race.legs.home[@count - 1 - index]}/>
    }
  </ul>
  <div class="row">
    <button
      disabled={@count == most_waypoints}
      on.click={state.change(it => edits.add_waypoint(edit it))}
    >
      <Icon name={icons.plus}/>"Add a waypoint"
    </button>
  </div>
}

// `out` is the leg that leaves the waypoint, and `home` is the one that comes back to it.
view WaypointRow(index: Int, out: Leg, home: Leg) {
  <li class="waypoint-row">
    <span class="title">"Waypoint {index + 1}"</span>
    <div>
      <div class="trip-leg"><LegSummary leg={out}/></div>
      <div class="trip-leg"><LegSummary leg={home}/></div>
    </div>
    <IconButton
      label="Remove waypoint {index + 1}"
      on.click={state.change(it => edits.remove_waypoint(edit it, index))}
    >
      <Icon name={icons.trash}/>
    </IconButton>
  </li>
}
