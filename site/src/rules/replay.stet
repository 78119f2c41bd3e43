// Where each boat is at a moment of the race, by the bare estimates.
import ./compass { Bearing }
import ./entry { Entry, longest }
import ./geometry { Point, Vector }
import ./helm { is_sailable }
import ./passage { Passage }
import ./plan { Plan, plan }
import ./pursuit { starts_at }
import ./setup { Setup }

pub data Fix { at: Vector, heading: Bearing }

// When the last boat finishes, in seconds from the first start.
pub fn duration(race: Plan) -> Int { longest(race.entries, :lap) * race.laps_shown() }

// `seconds` is from the first start. Until its own, a boat waits at the first buoy, on the heading
// that it will leave on. This is none for a boat that has finished, or that can't get round.
pub fn fix(entry: Entry, race: Plan, seconds: F64) -> Fix? {
  claim if result is some(found) {
    any way in entry.passages.lap { way is some(passage) and passage.steers(found.heading) }
  }

  lap = F64(try entry.seconds(:lap))
  sailed = max(seconds - F64(try starts_at(entry, race)), 0.0)
  if sailed >= lap * F64(race.laps_shown()) { return none }

  var elapsed = sailed.floor_mod(lap)
  for index, leg in race.legs.lap {
    passage = try entry.passages.lap[index]
    if elapsed < F64(passage.seconds) { return fix_on(passage, leg.from.at, elapsed) }
    elapsed -= F64(passage.seconds)
  }

  none
}

// The time that's lost in turns is spread over the passage, so that the boat keeps moving.
fn fix_on(passage: Passage, from: Point, elapsed: F64) -> Fix {
  claim passage.steers(result.heading)

  var remaining = (passage.first.seconds + passage.second.seconds) * elapsed / F64(passage.seconds)
  var here = Fix { at: from.vector(), heading: passage.main_heading() }
  for board in passage.boards() {
    if remaining < board.seconds {
      return Fix {
        at: here.at.plus(board.run.times(remaining / board.seconds)),
        heading: board.heading,
      }
    }

    remaining -= board.seconds
    here.at = here.at.plus(board.run)
  }

  here
}

// The first rule holds for the replay too, at every moment.
pub proof fn never_shown_too_close_to_the_wind(setup: Setup, seconds: F64) {
  spec race = plan(setup)
  claim every entry in race.entries {
    if fix(entry, race, seconds) returns some(found) {
      is_sailable(found.heading, entry.boat, setup.weather)
    }
  }
}
