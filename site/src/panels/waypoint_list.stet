// The route out and home, under the course that it leads to.
import icons { Icon }
import ../controls { IconButton }
import ../rules/edits
import ../rules/setup { most_waypoints }
import ../state

pub view WaypointList() {
  live count = state.current.waypoints.size

  <p class="hint route-hint">
    if state.current.has_route() {
      "Boats are towed between the jetty and waypoint 1, and sail the rest of the way out and home."
    } else {
      "With no waypoints, the trips out and home aren't worked out."
    }
  </p>
  <ul class="rows" tabindex="-1" aria-label="Waypoints">
    for index in 0..@count { <WaypointRow index={index}/> }
  </ul>
  <div class="row">
    <button
      disabled={@count == most_waypoints}
      on.click={state.change(it => edits.add_waypoint(edit it))}
    >
      <Icon name={icons.plus}/>"Add a waypoint"
    </button>
  </div>
}

view WaypointRow(index: Int) {
  <li class="waypoint-row">
    <span class="title">"Waypoint {index + 1}"</span>
    <IconButton
      label="Remove waypoint {index + 1}"
      on.click={state.change(it => edits.remove_waypoint(edit it, index))}
    >
      <Icon name={icons.trash}/>
    </IconButton>
  </li>
}
