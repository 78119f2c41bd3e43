import icons { Icon }
import extra/sortable { Move, Sortable }
import widgets/toasts
import ../chart/shapes { polyline }
import ../controls { IconButton }
import ../rules/edits
import ../rules/geometry { Vector }
import ../rules/layouts { Layout, lay_out }
import ../rules/setup { Buoy, BuoyId, fewest_buoys, most_buoys }
import ../rules/stages { buoy_mark }
import ../state
import ./leg_summary { LegSummary }
import ./waypoint_list { WaypointList }

pub view CoursePanel() {
  live count = state.current.buoys.size

  <div class="layouts" role="group" aria-labelledby="layouts-hint">
    <p class="hint" id="layouts-hint">"Lay a course that suits this wind and fleet:"</p>
    for layout in Layout.all { <LayoutButton layout={layout}/> }
  </div>
  <Sortable
    items={state.current.buoys}
    id={buoy => buoy.id}
    name={buoy => "buoy {buoy.letter()}"}
    label="Order of the buoys"
    class="buoy-rows"
    on.move={reorder(value)}
  >
    view row(buoy) {
      <BuoyRow buoy={buoy} can_remove={@count > fewest_buoys}/>
    }
  </Sortable>
  <div class="row">
    <button disabled={@count == most_buoys} on.click={state.change(it => edits.add_buoy(edit it))}>
      <Icon name={icons.plus}/>"Add a buoy"
    </button>
    <button
      disabled={@count == fewest_buoys}
      on.click={state.change(it => edits.reverse_course(edit it))}
    >
      <Icon name={icons.repeat}/>"Go the other way"
    </button>
  </div>
  <WaypointList/>
}

view LayoutButton(layout: Layout) {
  live marks = layout.marks.map(((across, up)) => Vector { x: across * 24.0, y: -up * 24.0 })

  <button on.click={lay(layout)}>
    <svg viewBox="-20 -16 40 32" aria-hidden="true">
      <polygon points={polyline(@marks)}/>
      for index, mark in @marks key index { <circle cx={mark.x} cy={mark.y} r="3"/> }
    </svg>
    {layout.title}
  </button>
}

fn lay(layout: Layout) {
  if lay_out(state.current, layout) is some(laid) {
    state.change(it => it = laid)
  } else {
    toasts.show(
      "No course of that shape was found that clears the shallows and fits every limit.",
      kind: :warning,
    )
  }
}

view BuoyRow(buoy: Buoy, can_remove: Bool) {
  live leaving = state.race.legs.lap.first_where(leg => leg.from == buoy_mark(buoy))

  <span class="buoy-row">
    if @leaving is some(leg) { <LegSummary leg={leg}/> }
  </span>
  <IconButton
    label="Remove buoy {buoy.letter()}"
    disabled={not can_remove}
    on.click={state.change(it => edits.remove_buoy(edit it, buoy.id))}
  >
    <Icon name={icons.trash}/>
  </IconButton>
}

fn reorder(move: Move<BuoyId>) {
  var buoys: List<Buoy> = state.current.buoys
  move.apply(edit buoys, buoy => buoy.id)
  state.change(it => it.buoys = buoys)
}
