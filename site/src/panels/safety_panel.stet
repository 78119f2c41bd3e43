import icons { Icon }
import widgets/toasts
import ../controls { Field, range_of }
import ../rules/laps { MarginPercent, WaitingMinutes }
import ../rules/safety { best_station }
import ../rules/setup { SafetyRange, SafetySpeed, WindLimit }
import ../state

pub view SafetyPanel() {
  live (allowance, boat) = (state.current.allowance, state.current.safety_boat)

  <div class="pairs">
    <Field label="Afloat outside the race" unit="minutes" allowed={range_of<WaitingMinutes>}>
      <input
        inputmode="numeric"
        value={@allowance.waiting_minutes}
        on.change={state.change(it => it.allowance.waiting_minutes = value)}
      />
    </Field>
    <Field label="Margin on estimates" unit="percent" allowed={range_of<MarginPercent>}>
      <input
        inputmode="numeric"
        value={@allowance.margin_percent}
        on.change={state.change(it => it.allowance.margin_percent = value)}
      />
    </Field>
    <Field label="Safety boat's range" unit="meters" allowed={range_of<SafetyRange>}>
      <input
        inputmode="numeric"
        value={@boat.range}
        on.change={state.change(it => it.safety_boat.range = value)}
      />
    </Field>
    <Field label="Safety boat's speed" unit="knots" allowed={range_of<SafetySpeed>}>
      <input
        inputmode="numeric"
        value={@boat.knots}
        on.change={state.change(it => it.safety_boat.knots = value)}
      />
    </Field>
    <Field label="Strongest wind for racing" unit="knots" allowed={range_of<WindLimit>}>
      <input
        inputmode="numeric"
        value={state.current.wind_limit}
        on.change={state.change(it => it.wind_limit = value)}
      />
    </Field>
  </div>
  <p class="hint">
    if state.current.has_route() {
      "The minutes outside the race cover just the tow and the start, since the trips out and home "
      "are worked out. They all count toward each limit, and so does the margin."
    } else {
      "Sailing out, waiting and sailing home count toward each limit, and so does the margin."
    }
  </p>
  <div class="row">
    <button on.click={move_to_best_station()}>
      <Icon name={icons.life_buoy}/>"Find the best station"
    </button>
  </div>
}

fn move_to_best_station() {
  if best_station(state.race, state.current.bay) is some(station) {
    state.change(it => it.safety_boat.station = station)
  } else {
    toasts.show("There's no deep water for the safety boat.", kind: :warning)
  }
}
