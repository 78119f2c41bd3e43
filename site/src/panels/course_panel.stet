import icons { Icon }
import extra/sortable { Move, Sortable }
import ../controls { IconButton }
import ../report/wording { meters }
import ../rules/compass { bearing_text }
import ../rules/edits
import ../rules/plan { Leg }
import ../rules/setup { Buoy, BuoyId, fewest_buoys, most_buoys }
import ../state

pub view CoursePanel() {
  live count = state.current.buoys.size

  <Sortable
    items={state.race.legs}
    id={leg => leg.from.id}
    name={leg => "buoy {leg.from.letter()}"}
    label="Order of the buoys"
    class="buoy-rows"
    on.move={reorder(value)}
  >
    view row(leg) { <BuoyRow leg={leg} can_remove={@count > fewest_buoys}/> }
  </Sortable>
  <div class="row">
    <button disabled={@count == most_buoys} on.click={state.change(it => edits.add_buoy(edit it))}>
      <Icon name={icons.plus}/>"Add a buoy"
    </button>
    <button
      disabled={@count == fewest_buoys}
      on.click={state.change(it => edits.reverse_course(edit it))}
    >
      <Icon name={icons.repeat}/>"Go the other way"
    </button>
  </div>
}

view BuoyRow(leg: Leg, can_remove: Bool) {
  <span class="buoy-row">
    <strong>{leg.name()}</strong>
    " {bearing_text(leg.bearing())}, {meters(leg.meters())} "
    if leg.is_flagged() { <span class="badge danger">"Shallows"</span> }
  </span>
  <IconButton
    label="Remove buoy {leg.from.letter()}"
    disabled={not can_remove}
    on.click={state.change(it => edits.remove_buoy(edit it, leg.from.id))}
  >
    <Icon name={icons.trash}/>
  </IconButton>
}

fn reorder(move: Move<BuoyId>) {
  var buoys: List<Buoy> = state.current.buoys
  move.apply(edit buoys, buoy => buoy.id)
  state.change(it => it.buoys = buoys)
}
