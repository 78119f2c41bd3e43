// The dialog in which a boat is added or changed. Nothing changes until it's saved.
import widgets/dialog
import ../rules/boat { Boat, BoatSpeed, ClosestAngle, Polar, TimeLimit, TurnSeconds }
import ../rules/example { Model }
import ../controls { Field, InputBox, range_of }
import ./polar_plot { PolarPlot }

type SailorName = Text where not it.is_blank()

// A polar whose fields may be blank for now.
data Speeds {
  closest_angle: ClosestAngle?,
  close_hauled: BoatSpeed?,
  beam_reach: BoatSpeed?,
  broad_reach: BoatSpeed?,
  run: BoatSpeed?,
}

fn Speeds.new(polar: Polar) -> Speeds {
  Polar { closest_angle, close_hauled, beam_reach, broad_reach, run } = polar
  Speeds { closest_angle, close_hauled, beam_reach, broad_reach, run }
}

fn Speeds.polar(self) -> Polar? {
  Polar {
    closest_angle: try @closest_angle,
    close_hauled: try @close_hauled,
    beam_reach: try @beam_reach,
    broad_reach: try @broad_reach,
    run: try @run,
  }
}

pub view BoatForm(title: Str, boat: Boat, on.save: Boat, on.close) {
  var sailor: SailorName? = SailorName.of(boat.sailor)
  var model: Text = boat.model
  var limit: TimeLimit? = boat.limit_minutes
  var turn: TurnSeconds? = boat.turn_seconds
  var speeds = Speeds(boat.polar)

  fn fill_in(typical: Model) {
    (@model, @turn, @speeds) = (Text(typical.title), typical.turn_seconds, Speeds(typical.polar))
  }

  fn entered() -> Boat? {
    Boat {
      ..boat,
      sailor: (try @sailor).trim(),
      model: @model.trim(),
      polar: try @speeds.polar(),
      turn_seconds: try @turn,
      limit_minutes: try @limit,
    }
  }

  // A stray click outside mustn't throw away a form that's half filled.
  <dialog.AlertDialog class="boat-form" aria-label={title} on.close={on.close()}>
    <form on.submit={on.save(entered() else return)}>
      <h2>{title}</h2>
      <div class="pairs">
        <label>
          "Sailor"
          <InputBox allowed="Enter the sailor's name.">
            <input required autofocus maxlength="30" value={edit @sailor}/>
          </InputBox>
        </label>
        <Field label="Time limit afloat" unit="minutes" allowed={range_of<TimeLimit>}>
          <input required inputmode="numeric" value={edit @limit}/>
        </Field>
        <label>"Boat" <input maxlength="30" value={edit @model}/></label>
        <Field label="Lost in each turn" unit="seconds" allowed={range_of<TurnSeconds>}>
          <input required inputmode="numeric" value={edit @turn}/>
        </Field>
      </div>
      <SpeedFields speeds={edit @speeds}/>
      <div class="presets" role="group" aria-label="Start from rough figures">
        <span class="hint">"Start from rough figures for a"</span>
        for typical in Model.all {
          <button type="button" class="small" on.click={fill_in(typical)}>{typical.title}</button>
        }
      </div>
      <footer>
        <button type="button" on.click={on.close()}>"Cancel"</button>
        <button class="primary">"Save"</button>
      </footer>
    </form>
  </dialog.AlertDialog>
}

view SpeedFields(edit speeds: Speeds) {
  <h3>"Speeds in a 10-knot wind"</h3>
  <div class="speed-fields">
    <div class="pairs">
      <Field label="Closest to the wind" unit="degrees" allowed={range_of<ClosestAngle>}>
        <input required inputmode="numeric" value={edit @speeds.closest_angle}/>
      </Field>
      <Field label="At that angle" unit="knots" allowed={range_of<BoatSpeed>}>
        <input required inputmode="decimal" value={edit @speeds.close_hauled}/>
      </Field>
      <Field label="Beam reach, 90°" unit="knots" allowed={range_of<BoatSpeed>}>
        <input required inputmode="decimal" value={edit @speeds.beam_reach}/>
      </Field>
      <Field label="Broad reach, 135°" unit="knots" allowed={range_of<BoatSpeed>}>
        <input required inputmode="decimal" value={edit @speeds.broad_reach}/>
      </Field>
      <Field label="Run, 180°" unit="knots" allowed={range_of<BoatSpeed>}>
        <input required inputmode="decimal" value={edit @speeds.run}/>
      </Field>
    </div>
    if @speeds.polar() is some(polar) { <PolarPlot polar={polar}/> }
  </div>
}
