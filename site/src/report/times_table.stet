// Each boat's times, and how far it may get from the safety boat.
import fields
import extra/data_table { Query }
import ../rules/entry { Entry }
import ../rules/laps { seconds_afloat }
import ../rules/plan { Plan }
import ../rules/pursuit { starts_at }
import ../rules/safety { farthest, seconds_to_cover }
import ../rules/setup { Setup }
import ../state
import ./sheet { Sheet }
import ./wording { clock, clock_or_dash, dash, meters }

// Times are in seconds. The figures are none for a boat that can't get round, and `afloat` is
// none too for one that can't sail a trip.
data Times {
  id: Int,
  color: Int,
  sailor: Text,
  model: Text,
  start: Int?,
  lap: Int?,
  race: Int?,
  afloat: Int?,
  limit: Int,
  farthest: Int?,
  rescue: Int?,
}

Times is fields.Fields

// From left to right. Each is named for the field of Times that it sorts by.
type TimesColumn = sailor | start | lap | race | afloat | limit | farthest | rescue

table heading(shown: TimesColumn, laps: Int) -> Text {
  :sailor   | _ => "Sailor"
  :start    | _ => "Starts at"
  :lap      | _ => "Each lap"
  :race     | _ => "Race of {laps.with_noun("lap", "laps")}"
  :afloat   | _ => "Afloat"
  :limit    | _ => "Limit"
  :farthest | _ => "From safety boat"
  :rescue   | _ => "Reached in"
}

fn times(entry: Entry, race: Plan, setup: Setup) -> Times {
  distance = farthest(entry, race, setup.safety_boat.station)?.meters
  Times {
    id: entry.boat.id,
    color: entry.boat.color(),
    sailor: entry.boat.sailor,
    model: entry.boat.model,
    start: starts_at(entry, race),
    lap: entry.seconds(:lap),
    race: race.race_seconds(entry),
    afloat: seconds_afloat(race.laps_shown(), race.pace(entry), setup.allowance),
    limit: entry.boat.limit_minutes * 60,
    farthest: distance,
    rescue: distance.map(far => seconds_to_cover(far, setup.safety_boat)),
  }
}

pub view TimesTable() {
  // Paper has no next page to turn to, so one page holds everyone.
  var query = Query { page_size: 1_000_000 }
  live rows = state.race.entries.map(entry => times(entry, state.race, state.current))
  live allowance = state.current.allowance
  live columns = TimesColumn.all
    .filter(shown => shown != :start or state.current.is_pursuit)
    .map(shown => data_table.column(shown.name, heading(shown, state.race.laps_shown())))
  live table =
    data_table.table(@rows, row => "{row.id}", @columns, @query, on.query: @query = value)

  <Sheet
    name="times"
    title="Estimated times"
    table={@table}
    class.with-starts={state.current.is_pursuit}
  >
    <p class="hint">
      if state.current.has_route() {
        "Time afloat is the longest trip out, the race and the sailor's own trip home, with a margin "
        "of {@allowance.margin_percent}%, and {@allowance.waiting_minutes} min for the tow and the start. "
        "The distance is the farthest that a boat's zigzags could take it, racing or sailing home. "
      } else {
        "Time afloat adds a margin of {@allowance.margin_percent}% and {@allowance.waiting_minutes} min "
        "outside the race. The distance is the farthest that a boat's zigzags could take it. "
      }
      "“Reached in” is a straight line at the safety boat's full speed, with nothing allowed for "
      "land, shallows, current or getting going."
    </p>
    if state.current.is_pursuit { <PursuitNote/> }
    view cell(row, field) {
      <Cell
        row={row}
        shown={TimesColumn.from_name(field) else panic("the table has no other columns")}
      />
    }
  </Sheet>
}

view PursuitNote() {
  <p class="hint pursuit-note">
    "Run one stopwatch, from the first start. "
    if state.current.has_route() { "“Starts at”, “Head home by” " } else { "“Starts at” " }
    "and the replay's clock count from it. The race column is each boat's own time round. "
    "A sailor's wait for their start counts as time afloat too, with no margin."
  </p>
}

view Cell(row: Times, shown: TimesColumn) {
  match shown {
    :sailor => <span class="boat-{row.color}"><strong>{row.sailor}</strong>" {row.model}"</span>
    :start => "{clock_or_dash(row.start)}"
    :lap => "{clock_or_dash(row.lap)}"
    :race => "{clock_or_dash(row.race)}"
    :afloat => <span class.over={(row.afloat else 0) > row.limit}>{clock_or_dash(row.afloat)}</span>
    :limit => "{clock(row.limit)}"
    :farthest => <span class.over={(row.farthest else 0) > state.current.safety_boat.range}>
      {row.farthest.map(meters) else dash}
    </span>
    :rescue => "{clock_or_dash(row.rescue)}"
  }
}
