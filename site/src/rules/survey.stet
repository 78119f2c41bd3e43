// The water that each leg covers, and the hazards in it.
import ./compass { Bearing }
import ./drift { drift_in_a_turn, drifted, drifts_to, spans_with_drift }
import ./entry { Entry }
import ./geometry { Point }
import ./hazards { Hazards, Waters }
import ./patch { Patch }
import ./plan_rules { flags_its_shallows, is_flagged_for_a_reason, spans, spans_no_more }
import ./setup { Setup }
import ./stages { Ends, Mark, Stage, leg_ends }
import ./weather { Weather }

// The meters that a leg's area allows on every side, since nobody sails an exact line.
pub const sea_room = 15

pub data Leg { from: Mark, to: Mark, area: Patch, hazards: Hazards }

pub fn Leg.name(self) -> Text { "{@from.name} → {@to.name}" }
pub fn Leg.bearing(self) -> Bearing { @from.at.bearing_to(@to.at) }
pub fn Leg.meters(self) -> Int { @from.at.meters_to(@to.at) }
pub fn Leg.is_flagged(self) -> Bool { not @hazards.is_empty() }

pub fn survey_all(stage: Stage, entries: [Entry], setup: Setup) -> List<Leg> {
  claim every index, leg in result {
    spans(leg, stage, index, entries, setup.weather) and flags_its_shallows(leg, setup.bay)
  }

  claim every index, leg in result {
    spans_no_more(leg, stage, index, entries, setup.weather)
      and is_flagged_for_a_reason(leg, setup.bay)
  }

  legs = leg_ends(setup, stage)
  List.filled_by(legs.size, index => survey(legs[index], stage, index, entries, setup))
}

fn survey(ends: Ends, stage: Stage, index: Int, entries: [Entry], setup: Setup) -> Leg {
  claim result.from == ends.from and result.to == ends.to
  claim spans(result, stage, index, entries, setup.weather)
    and flags_its_shallows(result, setup.bay)
  claim spans_no_more(result, stage, index, entries, setup.weather)
    and is_flagged_for_a_reason(result, setup.bay)

  marks: List<Point> = [ends.from.at, ends.to.at]
  corners = marks + entries.flat_map(entry => corners_of(entry, marks, stage, index, setup.weather))
  area = Patch { corners, reach: sea_room }
  Leg { from: ends.from, to: ends.to, area, hazards: Waters(setup.bay).hazards_in(area) }
}

// What a boat adds to the area of the leg between `marks`: the places where it would turn, and
// where it would drift to from those and from the marks. It adds nothing if it can't sail the leg.
fn corners_of(
  entry: Entry,
  marks: [Point],
  stage: Stage,
  leg_index: Int,
  weather: Weather,
) -> List<Point> {
  proved require every mark in marks { mark.is_in_sight() }
  claim if entry.passages.of(stage).get(leg_index) is some(some(passage)) {
    spans_with_drift(marks + result, marks + passage.corners, drift_in_a_turn(entry.boat, weather))
  }

  claim every corner in result {
    entry.passages.of(stage).get(leg_index) is some(some(passage))
      and any place in marks + passage.corners {
        corner == place or drifts_to(place, drift_in_a_turn(entry.boat, weather), corner)
      }
  }

  passage = entry.passages.of(stage)[leg_index] else return []
  passage.corners + drifted(marks + passage.corners, drift_in_a_turn(entry.boat, weather))
}
