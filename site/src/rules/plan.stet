// What follows from a setup: each boat's way out, round and home, the water that each leg covers,
// and the laps. The claims on `plan` are the page's three rules.
import ./bay { Bay, Shoal, foreshore_patches, is_afloat, is_on_chart }
import ./boat { Boat }
import ./compass { Bearing }
import ./drift { drift_in_a_turn, drifted, drifts_to, spans_with_drift }
import ./geometry { Point }
import ./helm { Helm, is_sailable }
import ./laps { LapCount, Pace, fits, suggest }
import ./passage { Passage, longest_passage, sail }
import ./passage_rules { adds_up, is_out_of_reach }
import ./patch { Patch, touches }
import ./patch_proof { lie_apart, share_water }
import ./setup { Setup, fewest_buoys, most_buoys, most_waypoints }
import ./stages { Ends, Mark, Stage, buoy_mark, leg_ends }
import ./weather { Weather }

// The meters that a leg's area allows on every side, since nobody sails an exact line.
pub const sea_room = 15

// The time for a lap or a trip.
pub type StageSeconds = Int where 0 <= it <= most_buoys * longest_passage

// One boat's outing. It has a passage for each leg, which is none if the boat can't sail that leg.
// `passages` are a lap's, and `out` and `home` are the trips'.
pub data Entry { boat: Boat, out: List<Passage?>, passages: List<Passage?>, home: List<Passage?> }
  where fewest_buoys <= passages.size <= most_buoys and out.size == home.size <= most_waypoints

// `shoals` are the marked shallows that the leg's area includes.
pub data Leg { from: Mark, to: Mark, area: Patch, shoals: List<Shoal>, meets_shore: Bool }

// `legs` are a lap's, and `out` and `home` are the trips'.
pub data Plan {
  entries: List<Entry>,
  out: List<Leg> = [],
  legs: List<Leg>,
  home: List<Leg> = [],
  // In seconds. Everyone is charged this, since the fleet waits for its slowest boat.
  longest_trip_out: StageSeconds = 0,
  // In a pursuit, the seconds that a lap takes the boat that starts first. It's 0 with one start.
  chased_lap: StageSeconds = 0,
  laps: LapCount?,
}

pub fn plan(setup: Setup) -> Plan {
  // There's an answer for every setup.
  claim never panics
  claim terminates

  // A lap goes round the buoys.
  claim result.legs.size == setup.buoys.size
  claim every index, leg in result.legs {
    leg.from == buoy_mark(setup.buoys[index])
      and leg.to == buoy_mark(setup.buoys[(index + 1) % setup.buoys.size])
  }

  // The trip out goes through the waypoints to the first buoy, and the trip home is its reverse.
  claim result.out.size == result.home.size == setup.waypoints.size
  claim every index, leg in result.out {
    back = result.home[result.home.size - 1 - index]
    leg.from.at == setup.waypoints[index]
      and leg.to.at == (setup.waypoints.get(index + 1) else setup.buoys[0].at)
      and back.from == leg.to
      and back.to == leg.from
  }

  // Every boat that's racing has an estimate for every leg.
  claim result.entries.map(entry => entry.boat) == setup.boats.filter(boat => boat.is_racing)
  claim every stage: Stage {
    every entry in result.entries { entry.passages_of(stage).size == result.legs_of(stage).size }
  }

  // No estimate has a boat sailing closer to the wind than it can.
  claim every stage: Stage {
    every entry in result.entries {
      points_no_higher_than_it_can(entry.passages_of(stage), entry.boat, setup.weather)
    }
  }

  // Each estimate takes its boat to the leg's end, at that boat's speeds and in the time it gives,
  // with its drift won back. A boat is refused a leg only if it has no way to do that.
  claim every stage: Stage {
    every entry in result.entries {
      helm = Helm(entry.boat, setup.weather)
      every index, leg in result.legs_of(stage) {
        is_estimated_fairly(entry.passages_of(stage)[index], helm, leg.from.at, leg.to.at)
      }
    }
  }

  // The longest trip out is that of a racing boat that can sail it, if any can.
  claim every entry in result.entries { (entry.seconds(:out) else 0) <= result.longest_trip_out }
  claim result.longest_trip_out == 0
    or any entry in result.entries { entry.seconds(:out) == result.longest_trip_out }

  // A pursuit chases the slowest racing boat that can get round, if any can.
  claim if setup.is_pursuit {
    every entry in result.entries { (entry.seconds(:lap) else 0) <= result.chased_lap }
  }

  claim result.chased_lap == 0
    or (setup.is_pursuit
      and any entry in result.entries { entry.seconds(:lap) == result.chased_lap })

  // The suggested laps fit every sailor's limit, and there's no suggestion only if none would.
  claim if result.laps is some(count) {
    count >= 1
      and every entry in result.entries { fits(count, result.pace(entry), setup.allowance) }
  }

  claim if result.laps is some(count) {
    any entry in result.entries { not fits(count + 1, result.pace(entry), setup.allowance) }
  }

  claim if result.laps is none and not result.entries.is_empty() {
    any entry in result.entries {
      every count: Int {
        count < 1 or not fits(count, result.pace(entry), setup.allowance)
      }
    }
  }

  // A leg's area spans every boat's zigzag and its drift, and any marked shallows in it are
  // flagged.
  claim every stage: Stage {
    every index, leg in result.legs_of(stage) {
      spans(leg, stage, index, result.entries, setup.weather) and flags_its_shallows(leg, setup.bay)
    }
  }

  // A flag means something: the area is no larger than that, and a hazard is at least close to it.
  claim every stage: Stage {
    every index, leg in result.legs_of(stage) {
      spans_no_more(leg, stage, index, result.entries, setup.weather)
        and is_flagged_for_a_reason(leg, setup.bay)
    }
  }

  entries = setup.boats.filter(boat => boat.is_racing).map(boat => enter(boat, setup))
  longest_trip_out = longest(entries, :out)
  chased_lap = if setup.is_pursuit { longest(entries, :lap) } else { 0 }
  paces = entries.map(entry => entry.pace(longest_trip_out, chased_lap))
  laps = suggest(paces, setup.allowance)
  prove if laps is some(count) {
    any entry in entries {
      not fits(count + 1, entry.pace(longest_trip_out, chased_lap), setup.allowance)
    }
  }

  Plan {
    entries,
    out: survey_all(:out, entries, setup),
    legs: survey_all(:lap, entries, setup),
    home: survey_all(:home, entries, setup),
    longest_trip_out,
    chased_lap,
    laps,
  }
}

// The seconds that a stage takes the slowest boat that can sail it, or 0 if none can.
pub fn longest(entries: [Entry], stage: Stage) -> StageSeconds {
  claim every entry in entries { (entry.seconds(stage) else 0) <= result }
  claim result == 0 or any entry in entries { entry.seconds(stage) == result }

  entries.filter_map(entry => entry.seconds(stage)).max() else 0
}

spec fn points_no_higher_than_it_can(passages: [Passage?], boat: Boat, weather: Weather) -> Bool {
  every found in passages {
    if found is some(passage) {
      is_sailable(passage.first.heading, boat, weather)
        and is_sailable(passage.second.heading, boat, weather)
    }
  }
}

spec fn is_estimated_fairly(found: Passage?, helm: Helm, from: Point, to: Point) -> Bool {
  match found {
    some(passage) => adds_up(passage, helm, from, to)
    none => is_out_of_reach(helm, from, to)
  }
}

spec fn spans(leg: Leg, stage: Stage, index: Int, entries: [Entry], weather: Weather) -> Bool {
  opaque

  leg.area.corners.has(leg.from.at) and leg.area.corners.has(leg.to.at) and every entry in entries {
    if entry.passages_of(stage).get(index) is some(some(passage)) {
      drift = drift_in_a_turn(entry.boat, weather)
      spans_with_drift(leg.area.corners, [leg.from.at, leg.to.at] + passage.corners, drift)
    }
  }
}

spec fn spans_no_more(
  leg: Leg,
  stage: Stage,
  index: Int,
  entries: [Entry],
  weather: Weather,
) -> Bool {
  opaque

  leg.area.reach == sea_room and every corner in leg.area.corners {
    corner == leg.from.at or corner == leg.to.at or any entry in entries {
      entry.passages_of(stage).get(index) is some(some(passage))
        and any place in [leg.from.at, leg.to.at] + passage.corners {
          corner == place or drifts_to(place, drift_in_a_turn(entry.boat, weather), corner)
        }
    }
  }
}

spec fn flags_its_shallows(leg: Leg, bay: Bay) -> Bool {
  flags_shoals = every shoal in bay.shoals {
    if share_water(leg.area, Patch { corners: shoal.corners, reach: shoal.reach }) {
      leg.is_flagged() and leg.shoals.has(shoal)
    }
  }

  flags_shore = every strip in foreshore_patches(bay.coastline()) {
    if share_water(leg.area, strip) { leg.is_flagged() and leg.meets_shore }
  }

  flags_shoals and flags_shore and (if is_out_of_bounds(leg, bay) { leg.is_flagged() })
}

spec fn is_out_of_bounds(leg: Leg, bay: Bay) -> Bool {
  not is_afloat(leg.from.at, bay.coastline())
    or any corner in leg.area.corners { not is_on_chart(corner) }
}

spec fn is_flagged_for_a_reason(leg: Leg, bay: Bay) -> Bool {
  names_only_near_shoals = every shoal in leg.shoals {
    bay.shoals.has(shoal)
      and not lie_apart(leg.area, Patch { corners: shoal.corners, reach: shoal.reach })
  }

  is_near_the_shore = any strip in foreshore_patches(bay.coastline()) {
    not lie_apart(leg.area, strip)
  }

  has_a_reason = not leg.shoals.is_empty() or is_near_the_shore or is_out_of_bounds(leg, bay)
  names_only_near_shoals and (has_a_reason or not leg.is_flagged())
}

fn enter(boat: Boat, setup: Setup) -> Entry {
  claim result.boat == boat
  claim every stage: Stage {
    (passages, legs) = (result.passages_of(stage), leg_ends(setup, stage))
    passages.size == legs.size
      and points_no_higher_than_it_can(passages, boat, setup.weather)
      and every index, leg in legs {
        is_estimated_fairly(passages[index], Helm(boat, setup.weather), leg.from.at, leg.to.at)
      }
  }

  helm = Helm(boat, setup.weather)
  Entry {
    boat,
    out: sail_all(helm, leg_ends(setup, :out)),
    passages: sail_all(helm, leg_ends(setup, :lap)),
    home: sail_all(helm, leg_ends(setup, :home)),
  }
}

fn sail_all(helm: Helm, legs: [Ends]) -> List<Passage?> {
  legs.map(leg => sail(helm, leg.from.at, leg.to.at))
}

fn survey_all(stage: Stage, entries: [Entry], setup: Setup) -> List<Leg> {
  claim every index, leg in result {
    spans(leg, stage, index, entries, setup.weather) and flags_its_shallows(leg, setup.bay)
  }

  claim every index, leg in result {
    spans_no_more(leg, stage, index, entries, setup.weather)
      and is_flagged_for_a_reason(leg, setup.bay)
  }

  legs = leg_ends(setup, stage)
  List.filled_by(legs.size, index => survey(legs[index], stage, index, entries, setup))
}

fn survey(ends: Ends, stage: Stage, index: Int, entries: [Entry], setup: Setup) -> Leg {
  claim result.from == ends.from and result.to == ends.to
  claim spans(result, stage, index, entries, setup.weather)
    and flags_its_shallows(result, setup.bay)
  claim spans_no_more(result, stage, index, entries, setup.weather)
    and is_flagged_for_a_reason(result, setup.bay)

  marks: List<Point> = [ends.from.at, ends.to.at]
  corners = marks + entries.flat_map(entry => entry.corners(marks, stage, index, setup.weather))
  area = Patch { corners, reach: sea_room }
  Leg {
    from: ends.from,
    to: ends.to,
    area,
    shoals: setup.bay.shoals.filter(shoal => touches(area, shoal.patch())),
    meets_shore: meets_shore(area, setup.bay.coastline()),
  }
}

// An area that doesn't touch the coast is either all afloat or all ashore.
pub fn meets_shore(area: Patch, coastline: [Point]) -> Bool {
  claim every strip in foreshore_patches(coastline) {
    if share_water(area, strip) { result }
  }

  foreshore_patches(coastline).any(strip => touches(area, strip))
    or not is_afloat(area.corners[0], coastline)
}

// The laps that times are given for. If no count fits, the page shows what one lap would take.
pub fn Plan.laps_shown(self) -> Int { @laps else 1 }

pub fn Plan.legs_of(self, stage: Stage) -> [Leg] {
  match stage {
    :out => @out
    :lap => @legs
    :home => @home
  }
}

// In the order that they're sailed.
pub fn Plan.all_legs(self) -> List<Leg> { @out + @legs + @home }

pub fn Entry.passages_of(self, stage: Stage) -> [Passage?] {
  match stage {
    :out => @out
    :lap => @passages
    :home => @home
  }
}

// These line up with a plan's `all_legs`.
pub fn Entry.all_passages(self) -> List<Passage?> { @out + @passages + @home }

// What a boat adds to the area of the leg between `marks`: the places where it would turn, and
// where it would drift to from those and from the marks. It adds nothing if it can't sail the leg.
fn Entry.corners(
  self,
  marks: [Point],
  stage: Stage,
  leg_index: Int,
  weather: Weather,
) -> List<Point> {
  proved require every mark in marks { mark.is_in_sight() }
  claim if @passages_of(stage).get(leg_index) is some(some(passage)) {
    spans_with_drift(marks + result, marks + passage.corners, drift_in_a_turn(@boat, weather))
  }

  claim every corner in result {
    @passages_of(stage).get(leg_index) is some(some(passage))
      and any place in marks + passage.corners {
        corner == place or drifts_to(place, drift_in_a_turn(@boat, weather), corner)
      }
  }

  passage = @passages_of(stage)[leg_index] else return []
  passage.corners + drifted(marks + passage.corners, drift_in_a_turn(@boat, weather))
}

// This is none if the stage has a leg that the boat can't sail. A trip with no legs takes no time.
pub fn Entry.seconds(self, stage: Stage) -> Int? {
  spec sailed = @passages_of(stage)
  claim (result is none) == (any passage in sailed { passage is none })
  claim if result is some(total) {
    total == sailed.filter_map(passage => passage?.seconds).sum(seconds => Int(seconds))
  }

  claim 0 <= (result else 0) <= most_buoys * longest_passage

  passages = @passages_of(stage)
  if passages.any(passage => passage is none) { return none }
  passages.sum(passage => Int(passage?.seconds else 0))
}

pub fn Entry.lap_seconds(self) -> Int? { @seconds(:lap) }

// A boat's own time round the laps that are shown, which is none if it can't get round.
pub fn Plan.race_seconds(self, entry: Entry) -> Int? { (try entry.lap_seconds()) * @laps_shown() }

// When a boat starts, in seconds after the first start. It's none if the boat can't get round.
pub fn Plan.starts_at(self, entry: Entry) -> Int? {
  (try entry.handicap(@chased_lap)) * @laps_shown()
}

// What a boat gains in each lap on the one that it chases.
fn Entry.handicap(self, chased_lap: StageSeconds) -> StageSeconds? {
  max(chased_lap - (try @lap_seconds()), 0)
}

pub fn Plan.pace(self, entry: Entry) -> Pace { entry.pace(@longest_trip_out, @chased_lap) }

fn Entry.pace(self, longest_trip_out: StageSeconds, chased_lap: StageSeconds) -> Pace {
  claim result.lap_seconds == @seconds(:lap) and result.limit_minutes == @boat.limit_minutes
  claim if @seconds(:out) is not none and @seconds(:home) is some(home) {
    result.trip_seconds is some(trips) and trips == longest_trip_out + home
  } else {
    result.trip_seconds is none
  }

  way_home = if @seconds(:out) is none { none } else { @seconds(:home) }
  Pace {
    lap_seconds: @lap_seconds(),
    trip_seconds: way_home.map(home => longest_trip_out + home),
    limit_minutes: @boat.limit_minutes,
    handicap: @handicap(chased_lap) else 0,
  }
}

pub fn Leg.name(self) -> Text { "{@from.name} → {@to.name}" }
pub fn Leg.bearing(self) -> Bearing { @from.at.bearing_to(@to.at) }
pub fn Leg.meters(self) -> Int { @from.at.meters_to(@to.at) }
pub fn Leg.leaves_chart(self) -> Bool { not @area.corners.all(is_on_chart) }
pub fn Leg.is_flagged(self) -> Bool { not @shoals.is_empty() or @meets_shore or @leaves_chart() }
