import icons { Icon }
import widgets/toasts
import ../controls { IconButton }
import ../rules/boat { Boat }
import ../rules/edits
import ../rules/example { Model }
import ../state
import ./boat_form { BoatForm }

type Form = closed | adding | changing(Boat)

pub view FleetPanel() {
  var form = Form.closed

  fn save(boat: Boat) {
    if @form is :changing(seen) {
      if not state.current.boats.has(seen) {
        toasts.show(
          "Another tab changed or removed {seen.sailor}'s boat, so this one was added to the fleet.",
          kind: :warning,
        )
      }

      state.change(it => edits.replace_boat(edit it, seen, boat))
    } else {
      state.change(it => edits.add_boat(edit it, boat))
    }

    @form = :closed
  }

  if state.current.boats.is_empty() { <p class="hint">"There are no boats yet."</p> }
  <ul class="rows" tabindex="-1" aria-label="Boats">
    for boat in state.current.boats { <BoatRow boat={boat} on.open={@form = :changing(boat)}/> }
  </ul>
  <div class="row">
    <button on.click={@form = :adding}><Icon name={icons.plus}/>"Add a boat"</button>
    <label class="end">
      <input
        type="checkbox"
        checked={state.current.is_pursuit}
        on.change={state.change(it => it.is_pursuit = checked)}
      />
      "Pursuit start"
    </label>
  </div>
  match @form {
    :closed => {}
    :adding => <BoatForm
      key="new"
      title="Add a boat"
      boat={Model.hansa_303.boat(0, "", 45)}
      on.save={save(value)}
      on.close={@form = :closed}
    />
    :changing(boat) => <BoatForm
      key={boat.id}
      title="{boat.sailor}'s boat"
      boat={boat}
      on.save={save(value)}
      on.close={@form = :closed}
    />
  }
}

view BoatRow(boat: Boat, on.open) {
  fn set_racing(is_racing: Bool) {
    state.change(it => edits.replace_boat(edit it, boat, Boat { ..boat, is_racing }))
  }

  <li class="boat-row boat-{boat.color()}">
    <input
      type="checkbox"
      aria-label="{boat.sailor} is racing"
      checked={boat.is_racing}
      on.change={set_racing(checked)}
    />
    <div>
      <strong>{boat.sailor}</strong>
      " {boat.model}"
      <small>
        if boat.is_racing {
          "Up to {boat.limit_minutes} min, {boat.polar.closest_angle}° to the wind"
        } else {
          "Sitting out"
        }
      </small>
    </div>
    <IconButton label="Edit {boat.sailor}" on.click={on.open()}>
      <Icon name={icons.pencil}/>
    </IconButton>
    <IconButton
      label="Remove {boat.sailor}"
      on.click={state.change(it => edits.remove_boat(edit it, boat.id))}
    >
      <Icon name={icons.trash}/>
    </IconButton>
  </li>
}
