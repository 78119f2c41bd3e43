// Each boat's trips, and when to send it home should the wind drop.
import fields
import extra/data_table
import ../rules/entry { Entry }
import ../rules/laps { Allowance, head_home_by }
import ../rules/plan { Plan }
import ../state
import ./sheet { Sheet, fixed_column }
import ./wording { clock_or_dash }

data TripRow { id: Int, color: Int, sailor: Text, out: Text, home: Text, head_home_by: Text }
TripRow is fields.Fields

fn describe(entry: Entry, race: Plan, allowance: Allowance) -> TripRow {
  TripRow {
    id: entry.boat.id,
    color: entry.boat.color(),
    sailor: entry.boat.sailor,
    out: clock_or_dash(entry.seconds(:out)),
    home: clock_or_dash(entry.seconds(:home)),
    head_home_by: clock_or_dash(head_home_by(race.pace(entry), allowance)),
  }
}

pub view TripsTable() {
  live rows = state.race.entries.map(entry => describe(entry, state.race, state.current.allowance))
  live columns = [
    fixed_column("sailor", "Sailor"),
    fixed_column("out", "Out", numeric: true),
    fixed_column("home", "Home", numeric: true),
    fixed_column("head_home_by", "Head home by", numeric: true),
  ]
  live table = data_table.table(@rows, row => "{row.id}", @columns, is_paged: false)
  live start = if state.current.is_pursuit { "first start" } else { "start" }

  <Sheet name="trips" title="Out and home" table={@table}>
    <p class="hint">
      "“Out” and “Home” are each sailor's own trips, with no margin. “Head home by” is the latest "
      "time after the {@start} to leave the first buoy. It assumes the estimated trip home, which a "
      "dropping wind would make longer."
    </p>
    view cell(row, field) {
      if field == "sailor" {
        <strong class="boat-{row.color}">{row.sailor}</strong>
      } else {
        {@table.cell_text(row, field)}
      }
    }
  </Sheet>
}
