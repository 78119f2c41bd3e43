// The answer to the coach's first question: how many laps, and how close that comes to each limit.
import icons { Icon }
import ../rules/entry { Entry }
import ../rules/laps { Allowance, most_laps, seconds_afloat }
import ../rules/plan { Plan }
import ../state
import ./wording { and_list, whole_minutes }

pub view Verdict() {
  live is_refused = state.race.laps is none and not state.race.entries.is_empty()

  <section class="verdict" class.refused={@is_refused} aria-label="Suggested laps">
    <div role="status">
      <div class="headline">
        <h2>{headline(state.race)}</h2>
        if state.current.is_too_windy() {
          <p class="wind-warning">
            <Icon name={icons.triangle_alert}/>
            "The wind is over your limit of {state.current.wind_limit} kn."
          </p>
        }
      </div>
      <p>{reason(state.race, state.current.allowance)}</p>
    </div>
    <ul class="limits" aria-label="Time afloat">
      for entry in state.race.entries key entry.boat.id {
        seconds =
          seconds_afloat(state.race.laps_shown(), state.race.pace(entry), state.current.allowance)
        <LimitBar entry={entry} afloat={seconds.map(whole_minutes)}/>
      }
    </ul>
  </section>
}

// `afloat` is in minutes, and is none for a boat that can't finish.
view LimitBar(entry: Entry, afloat: Int?) {
  live limit = entry.boat.limit_minutes
  live percent = min(100 * (afloat else @limit) / @limit, 100)

  <li class="boat-{entry.boat.color()}" class.over={(afloat else @limit + 1) > @limit}>
    <span class="who">{entry.boat.sailor}</span>
    <span class="bar"><span style.width="{@percent}%"></span></span>
    <span class="figure">
      if afloat is some(minutes) { "{minutes} of {@limit} min" } else { "can't finish" }
    </span>
  </li>
}

fn headline(race: Plan) -> Text {
  if race.entries.is_empty() { return "Nobody is racing" }
  if race.laps is some(count) {
    "Sail {count.with_noun("lap", "laps")}"
  } else {
    "No lap count fits"
  }
}

fn reason(race: Plan, allowance: Allowance) -> Text {
  if race.entries.is_empty() {
    return "Add a boat under Fleet, or tick one that's sitting out."
  }

  for index, leg in race.legs.in_order() {
    stuck = race.entries.filter(entry => entry.passages.in_order()[index] is none)
    if not stuck.is_empty() {
      return "{sailors(stuck)} can't sail {leg.name()} in this wind and current."
    }
  }

  count = race.laps else 0
  at_limit = race.entries.filter(entry => most_laps(race.pace(entry), allowance) == count)
  lap = if count == 0 { "Even one lap" } else { "One more" }
  "{lap} would keep {sailors(at_limit)} out too long."
}

fn sailors(entries: [Entry]) -> Text { and_list(entries.map(entry => entry.boat.sailor)) }
