import fields
import extra/data_table
import ../rules/compass { bearing_text }
import ../rules/laying { Drop, drops }
import ../rules/weather { Weather }
import ../state
import ./sheet { Sheet, fixed_column }
import ./wording { meters }

data DropRow { buoy: Text, from: Text, steer: Text, distance: Text, check: Text }
DropRow is fields.Fields

fn describe(drop: Drop) -> DropRow {
  DropRow {
    buoy: "Buoy {drop.buoy.letter()}",
    from: if drop.previous is some(buoy) { "Buoy {buoy.letter()}" } else { "The jetty" },
    steer: bearing_text(drop.run.bearing),
    distance: meters(drop.run.meters),
    check: "{bearing_text(drop.from_jetty.bearing)}, {meters(drop.from_jetty.meters)}",
  }
}

// A printed sheet has no other record of the weather that it was made for.
fn conditions(weather: Weather) -> Text {
  wind =
    "The course is set for {weather.wind_knots} kn of wind from {bearing_text(weather.wind_from)}"
  if weather.current_knots == 0.0 { return "{wind} and no current." }
  "{wind} and {weather.current_knots} kn of current toward {bearing_text(weather.current_toward)}."
}

pub view LayingTable() {
  live columns = [
    fixed_column("buoy", "To lay"),
    fixed_column("from", "Start at"),
    fixed_column("steer", "Bearing", numeric: true),
    fixed_column("distance", "Distance", numeric: true),
    fixed_column("check", "As seen from the jetty", numeric: true),
  ]
  live table = data_table.table(drops(state.current).map(describe), row => row.buoy, @columns)

  <Sheet name="laying" title="Laying the buoys" table={@table}>
    <p class="hint">
      "These are straight lines over the ground, so allow for the current and keep off the shallows. "
      {conditions(state.current.weather)}
    </p>
    view cell(row, field) { {@table.cell_text(row, field)} }
  </Sheet>
}
