// How one sailor should sail each leg.
import fields
import extra/data_table
import ../rules/compass { Bearing, angle_between, bearing_text }
import ../rules/entry { Entry }
import ../rules/passage { Passage }
import ../rules/survey { Leg }
import ../state
import ./sheet { Sheet, fixed_column }
import ./wording { clock, dash, meters }

data LegRow {
  leg: Text,
  is_flagged: Bool,
  length: Text,
  manner: Text = dash,
  steer: Text = dash,
  off_wind: Text = dash,
  time: Text = dash,
}

LegRow is fields.Fields

fn describe(leg: Leg, index: Int, entry: Entry?, breeze_from: Bearing) -> LegRow {
  bare = LegRow { leg: leg.name(), is_flagged: leg.is_flagged(), length: meters(leg.meters()) }
  sailing = entry else return bare
  passage = sailing.passages.in_order()[index]
    else return LegRow { ..bare, manner: "Can't be sailed" }
  headings = Set.of(passage.boards().map(board => board.heading)).keys()
  LegRow {
    ..bare,
    manner: manner(passage),
    steer: headings.map(bearing_text).join(" and "),
    off_wind: Set.of(headings.map(heading => "{angle_between(heading, breeze_from)}°"))
      .keys()
      .join(" and "),
    time: clock(passage.seconds),
  }
}

fn manner(passage: Passage) -> Text {
  match passage.style {
    :straight => "Straight"
    :beat => "{2 * passage.zigzags} tacks"
    :gybe => "{2 * passage.zigzags} gybes"
  }
}

pub view LegsTable() {
  var chosen_id = 0
  live entry =
    state.race.entries.first_where(it => it.boat.id == @chosen_id) else state.race.entries.first()
  live legs = state.race.legs.in_order()
  live rows = List.filled_by(@legs.size, index => {
    describe(@legs[index], index, @entry, state.current.weather.breeze().from)
  })

  live columns = [
    fixed_column("leg", "Leg"),
    fixed_column("manner", "Sailed"),
    fixed_column("length", "Length", numeric: true),
    fixed_column("steer", "Steer", numeric: true),
    fixed_column("off_wind", "Off the wind", numeric: true),
    fixed_column("time", "Time", numeric: true),
  ]
  live table = data_table.table(@rows, row => row.leg, @columns)

  <Sheet name="legs" title="Leg by leg" table={@table}>
    if @entry is some(shown) {
      <select
        aria-label="Sailor to show the legs for"
        value={shown.boat.id}
        on.change={@chosen_id = value}
      >
        for other in state.race.entries key other.boat.id {
          <option value={other.boat.id}>{other.boat.sailor}</option>
        }
      </select>
      <p class="hint">
        "{shown.boat.sailor} can sail no closer to the wind than {shown.boat.polar.closest_angle}°."
      </p>
    }
    view cell(row, field) {
      // A badge that's the first element in a cell is pulled back over any bare text before it.
      <span>{@table.cell_text(row, field)}</span>
      if field == "leg" and row.is_flagged { " " <span class="badge danger">"Shallows"</span> }
    }
  </Sheet>
}
