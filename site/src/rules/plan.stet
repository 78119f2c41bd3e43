// What follows from a setup: each boat's way round, the water that each leg covers, and the laps.
// The claims on `plan` are the page's three rules.
import ./bay { Bay, Shoal, foreshore_patches, is_afloat, is_on_chart }
import ./boat { Boat }
import ./compass { Bearing }
import ./geometry { Point }
import ./helm { Helm, is_sailable }
import ./laps { Pace, fits, suggest }
import ./passage { Passage, sail }
import ./passage_rules { adds_up, is_out_of_reach }
import ./patch { Patch, touches }
import ./patch_proof { lie_apart, share_water }
import ./setup { Buoy, Setup, fewest_buoys, most_buoys }
import ./weather { Weather }

// The meters that a leg's area allows on every side, since nobody sails an exact line.
pub const sea_room = 15

// One boat's race. It has a passage for each leg, which is none if the boat can't sail that leg.
pub data Entry { boat: Boat, passages: List<Passage?> }
  where fewest_buoys <= passages.size <= most_buoys

// `shoals` are the marked shallows that the leg's area includes.
pub data Leg { from: Buoy, to: Buoy, area: Patch, shoals: List<Shoal>, meets_shore: Bool }

pub data Plan { entries: List<Entry>, legs: List<Leg>, laps: Int? }

pub fn plan(setup: Setup) -> Plan {
  // There's an answer for every setup.
  claim never panics
  claim terminates

  // Every boat that's racing has an estimate for every leg.
  claim result.entries.map(entry => entry.boat) == setup.boats.filter(boat => boat.is_racing)
  claim result.legs.size == setup.buoys.size
  claim every index, leg in result.legs {
    leg.from == setup.buoys[index] and leg.to == setup.buoys[(index + 1) % setup.buoys.size]
  }

  claim every entry in result.entries { entry.passages.size == result.legs.size }

  // No estimate has a boat sailing closer to the wind than it can.
  claim every entry in result.entries { points_no_higher_than_it_can(entry, setup.weather) }

  // Each estimate takes its boat to the next buoy, at that boat's speeds and in the time it gives,
  // with its drift won back. A boat is refused a leg only if it has no way to do that.
  claim every entry in result.entries { is_estimated_fairly(entry, setup) }

  // The suggested laps fit every sailor's limit, and there's no suggestion only if none would.
  claim if result.laps is some(count) {
    count >= 1 and every entry in result.entries { fits(count, entry.pace(), setup.allowance) }
  }

  claim if result.laps is some(count) {
    any entry in result.entries { not fits(count + 1, entry.pace(), setup.allowance) }
  }

  claim if result.laps is none and not result.entries.is_empty() {
    any entry in result.entries {
      every count: Int { count < 1 or not fits(count, entry.pace(), setup.allowance) }
    }
  }

  // A leg's area spans every boat's zigzag, and any marked shallows in it are flagged.
  claim every index, leg in result.legs {
    spans(leg, index, result.entries) and flags_its_shallows(leg, setup.bay)
  }

  // A flag means something: the area is no larger than that, and a hazard is at least close to it.
  claim every index, leg in result.legs {
    spans_no_more(leg, index, result.entries) and is_flagged_for_a_reason(leg, setup.bay)
  }

  entries = setup.boats.filter(boat => boat.is_racing).map(boat => enter(boat, setup))
  Plan {
    entries,
    legs: List.filled_by(setup.buoys.size, index => survey(index, entries, setup)),
    laps: suggest(entries.map(entry => entry.pace()), setup.allowance),
  }
}

spec fn points_no_higher_than_it_can(entry: Entry, weather: Weather) -> Bool {
  every found in entry.passages {
    if found is some(passage) {
      is_sailable(passage.first.heading, entry.boat, weather)
        and is_sailable(passage.second.heading, entry.boat, weather)
    }
  }
}

spec fn is_estimated_fairly(entry: Entry, setup: Setup) -> Bool {
  helm = Helm(entry.boat, setup.weather)
  every index, buoy in setup.buoys {
    next = setup.buoys[(index + 1) % setup.buoys.size]
    match entry.passages.get(index) {
      some(some(passage)) => adds_up(passage, helm, buoy.at, next.at)
      else => is_out_of_reach(helm, buoy.at, next.at)
    }
  }
}

spec fn spans(leg: Leg, index: Int, entries: [Entry]) -> Bool {
  leg.area.corners.has(leg.from.at) and leg.area.corners.has(leg.to.at) and every entry in entries {
    if entry.passages.get(index) is some(some(passage)) {
      every corner in passage.corners { leg.area.corners.has(corner) }
    }
  }
}

spec fn spans_no_more(leg: Leg, index: Int, entries: [Entry]) -> Bool {
  leg.area.reach == sea_room and every corner in leg.area.corners {
    corner == leg.from.at or corner == leg.to.at or any entry in entries {
      entry.passages.get(index) is some(some(passage)) and passage.corners.has(corner)
    }
  }
}

spec fn flags_its_shallows(leg: Leg, bay: Bay) -> Bool {
  flags_shoals = every shoal in bay.shoals {
    if share_water(leg.area, Patch { corners: shoal.corners, reach: shoal.reach }) {
      leg.is_flagged() and leg.shoals.has(shoal)
    }
  }

  flags_shore = every strip in foreshore_patches(bay.coastline()) {
    if share_water(leg.area, strip) { leg.is_flagged() and leg.meets_shore }
  }

  flags_shoals and flags_shore and (if is_out_of_bounds(leg, bay) { leg.is_flagged() })
}

spec fn is_out_of_bounds(leg: Leg, bay: Bay) -> Bool {
  not is_afloat(leg.from.at, bay.coastline())
    or any corner in leg.area.corners { not is_on_chart(corner) }
}

spec fn is_flagged_for_a_reason(leg: Leg, bay: Bay) -> Bool {
  names_only_near_shoals = every shoal in leg.shoals {
    bay.shoals.has(shoal)
      and not lie_apart(leg.area, Patch { corners: shoal.corners, reach: shoal.reach })
  }

  is_near_the_shore = any strip in foreshore_patches(bay.coastline()) {
    not lie_apart(leg.area, strip)
  }

  has_a_reason = not leg.shoals.is_empty() or is_near_the_shore or is_out_of_bounds(leg, bay)
  names_only_near_shoals and (has_a_reason or not leg.is_flagged())
}

fn enter(boat: Boat, setup: Setup) -> Entry {
  claim result.boat == boat and result.passages.size == setup.buoys.size
  claim points_no_higher_than_it_can(result, setup.weather) and is_estimated_fairly(result, setup)

  helm = Helm(boat, setup.weather)
  passages = List.filled_by(setup.buoys.size, index => {
    sail(helm, setup.buoys[index].at, next_buoy(setup.buoys, index).at)
  })

  Entry { boat, passages }
}

fn next_buoy(buoys: [Buoy], index: Int) -> Buoy { buoys[(index + 1) % buoys.size] }

fn survey(index: Int, entries: [Entry], setup: Setup) -> Leg {
  claim result.from == setup.buoys[index] and result.to == next_buoy(setup.buoys, index)
  claim spans(result, index, entries) and flags_its_shallows(result, setup.bay)
  claim spans_no_more(result, index, entries) and is_flagged_for_a_reason(result, setup.bay)

  (from, to) = (setup.buoys[index], next_buoy(setup.buoys, index))
  ends: List<Point> = [from.at, to.at]
  area = Patch { corners: ends + entries.flat_map(entry => entry.corners(index)), reach: sea_room }
  Leg {
    from,
    to,
    area,
    shoals: setup.bay.shoals.filter(shoal => touches(area, shoal.patch())),
    meets_shore: meets_shore(area, setup.bay.coastline()),
  }
}

// An area that doesn't touch the coast is either all afloat or all ashore.
pub fn meets_shore(area: Patch, coastline: [Point]) -> Bool {
  claim every strip in foreshore_patches(coastline) {
    if share_water(area, strip) { result }
  }

  foreshore_patches(coastline).any(strip => touches(area, strip))
    or not is_afloat(area.corners[0], coastline)
}

// The laps that times are given for. If no count fits, the page shows what one lap would take.
pub fn Plan.laps_shown(self) -> Int { @laps else 1 }

pub fn Entry.corners(self, leg_index: Int) -> List<Point> {
  if @passages[leg_index] is some(passage) { passage.corners } else { [] }
}

// This is none if there's a leg that the boat can't sail.
pub fn Entry.lap_seconds(self) -> Int? {
  claim (result is none) == (any passage in @passages { passage is none })
  claim if result is some(total) {
    total == @passages.filter_map(passage => passage?.seconds).sum(seconds => Int(seconds))
  }

  if @passages.any(passage => passage is none) { return none }
  @passages.sum(passage => Int(passage?.seconds else 0))
}

pub fn Entry.pace(self) -> Pace {
  claim result.lap_seconds == @lap_seconds() and result.limit_minutes == @boat.limit_minutes

  Pace { lap_seconds: @lap_seconds(), limit_minutes: @boat.limit_minutes }
}

pub fn Leg.name(self) -> Text { "{@from.letter()} → {@to.letter()}" }
pub fn Leg.bearing(self) -> Bearing { @from.at.bearing_to(@to.at) }
pub fn Leg.meters(self) -> Int { @from.at.meters_to(@to.at) }
pub fn Leg.leaves_chart(self) -> Bool { not @area.corners.all(is_on_chart) }
pub fn Leg.is_flagged(self) -> Bool { not @shoals.is_empty() or @meets_shore or @leaves_chart() }
