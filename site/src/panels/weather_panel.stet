import ../rules/compass { Bearing, angle_between, bearing_text }
import ../rules/weather { CurrentSpeed, Weather, WindSpeed }
import ../state
import ../controls { Field, range_of }

// Sailors write north as 360 as often as 000.
type Degrees = Int where 0 <= it <= 360

pub view WeatherPanel() {
  live weather = state.current.weather

  <div class="pairs">
    <DirectionField
      label="Wind from"
      bearing={@weather.wind_from}
      on.change={state.change(it => it.weather.wind_from = value)}
    />
    <Field label="Wind speed" unit="knots" allowed={range_of<WindSpeed>}>
      <input
        inputmode="decimal"
        value={@weather.wind_knots}
        on.change={state.change(it => it.weather.wind_knots = value)}
      />
    </Field>
    <DirectionField
      label="Current toward"
      bearing={@weather.current_toward}
      on.change={state.change(it => it.weather.current_toward = value)}
    />
    <Field label="Current speed" unit="knots" allowed={range_of<CurrentSpeed>}>
      <input
        inputmode="decimal"
        value={@weather.current_knots}
        on.change={state.change(it => it.weather.current_knots = value)}
      />
    </Field>
  </div>
  <p class="hint breeze">{breeze_note(@weather)}</p>
}

view DirectionField(label: Str, bearing: Bearing, on.change: Bearing) {
  live degrees: Degrees = bearing

  <Field label={label} unit="degrees" allowed={range_of<Degrees>}>
    <input inputmode="decimal" value={@degrees} on.change={on.change(value % 360)}/>
  </Field>
}

fn breeze_note(weather: Weather) -> Text {
  breeze = weather.breeze()
  if breeze.knots == 0.0 { return "The boats have no wind to sail by." }
  if weather.current_knots == 0.0 {
    return "You can also turn the arrows on the chart's compass."
  }

  felt = "On the moving water, the boats feel {breeze.knots.to_fixed(1)} kn from {bearing_text(breeze.from)}."
  if angle_between(breeze.from, weather.wind_from) == 0 { return felt }
  "{felt} Their headings keep clear of both that and {bearing_text(weather.wind_from)}."
}
