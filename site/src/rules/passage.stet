// How one boat gets from one buoy to the next.
import ./boat { TurnSeconds, longest_limit_seconds }
import ./compass { Bearing, angle_between, turned }
import ./geometry { Point, Vector }
import ./helm { Helm }
import ./passage_rules {
  adds_up, adds_up_without_drift, has_a_way, is_out_of_reach, is_rounded_up, leads_there,
}

// A leg that would take more than a day counts as one that can't be sailed.
pub const longest_passage = 86_400
pub type PassageSeconds = Int where 1 <= it <= longest_passage

// A zigzag turns about this often, in meters, unless it would then have too many turns to draw.
const longest_board = 150.0
const most_zigzags = 12

pub type Style = straight | beat | gybe

// All of a passage that's sailed on one heading. `run` is the ground that it covers.
pub data Board { heading: Bearing, seconds: F64, run: Vector }

// A passage is a mix of two headings. In a zigzag, the first is on starboard tack and the second is
// on port. In a straight passage they're a degree apart, and the boat steers between them.
pub type Passage {
  pub readonly style: Style,
  pub readonly first: Board,
  pub readonly second: Board,
  // How many times the boat goes onto the second heading and back.
  pub readonly zigzags: Int,
  // Where a boat would turn if it made just one turn, to either side. Every zigzag on these two
  // headings stays between those places and the two buoys.
  pub readonly corners: List<Point>,
  pub readonly seconds: PassageSeconds,
}
  claim if @style == :straight {
    @zigzags == 0 and @corners.is_empty()
  } else {
    1 <= @zigzags <= most_zigzags and @corners.size == 2
  }
  claim every corner in @corners { corner.is_in_sight() }

pub spec fn keeps_to(passage: Passage, helm: Helm) -> Bool {
  helm.can_hold(passage.first.heading) and helm.can_hold(passage.second.heading)
}

pub spec fn Passage.steers(self, heading: Bearing) -> Bool {
  heading == @first.heading or heading == @second.heading
}

// The way that a boat takes, and its time with the ground that's lost in turns won back. It's none
// if the boat can't get there, as when the current is too strong for it.
pub fn sail(helm: Helm, from: Point, to: Point) -> Passage? {
  claim if result is some(passage) { keeps_to(passage, helm) and adds_up(passage, helm, from, to) }
  claim if result is none { is_out_of_reach(helm, from, to) }

  // The drift changes nothing but the time, and never shortens that.
  claim if result is some(passage) {
    without_drift(helm, from, to) is some(way)
      and identical(passage, Passage { ..way, seconds: passage.seconds })
      and passage.seconds >= way.seconds
  }

  way = try quickest(helm, helm.turn_seconds, from, to)
  turning = (2 * way.zigzags + 1) * helm.turn_seconds
  up_current = try to.vector().minus(helm.current.times(F64(turning))).point()
  if up_current == to { return way }

  recovery = try quickest(helm, 0, from, up_current)
  Passage { ..way, seconds: try PassageSeconds.of(max(way.seconds, turning + recovery.seconds)) }
}

pub spec fn without_drift(helm: Helm, from: Point, to: Point) -> Passage? {
  quickest(helm, helm.turn_seconds, from, to)
}

// The quickest of sailing straight, tacking up the wind and gybing down it, if a turn cost
// `turn_seconds` and no ground.
fn quickest(helm: Helm, turn_seconds: TurnSeconds, from: Point, to: Point) -> Passage? {
  claim if result is some(way) {
    keeps_to(way, helm) and adds_up_without_drift(way, helm, turn_seconds, from, to)
  }

  claim every seconds in 1..=longest_limit_seconds {
    if has_a_way(helm, from, to, seconds) { sails_within(result, seconds, turn_seconds) }
  }

  var best: Passage? = none
  for heading in 0..360 {
    invariant every seconds in 1..=longest_limit_seconds {
      sails_within(best, seconds, turn_seconds) or every tried in 0..heading {
        not leads_there(helm, tried, turned(tried, 1), from, to, seconds)
      }
    }

    best = quicker(best, mix(helm, turn_seconds, :straight, heading, turned(heading, 1), from, to))
  }

  if helm.best_tacks(helm.breeze_from) is some(tacks) {
    best = quicker(best, mix(helm, turn_seconds, :beat, tacks.starboard, tacks.port, from, to))
  }

  if helm.best_tacks(turned(helm.breeze_from, 180)) is some(tacks) {
    best = quicker(best, mix(helm, turn_seconds, :gybe, tacks.starboard, tacks.port, from, to))
  }

  best
}

// There's a way, and if its turns are free it takes no longer than this, but for rounding up.
spec fn sails_within(found: Passage?, seconds: Int, turn_seconds: TurnSeconds) -> Bool {
  found is some(way) and (turn_seconds > 0 or way.seconds <= seconds + 1)
}

fn quicker(take best: Passage?, take other: Passage?) -> Passage? {
  if best is some(old_way) and other is some(new_way) and old_way.seconds <= new_way.seconds {
    return best
  }

  if other is none { best } else { other }
}

// The passage that uses just these two headings, if they can be held and can reach the buoy.
fn mix(
  helm: Helm,
  turn_seconds: TurnSeconds,
  style: Style,
  one: Bearing,
  other: Bearing,
  from: Point,
  to: Point,
) -> Passage? {
  proved require style != :straight or angle_between(one, other) <= 1
  claim if result is some(way) {
    keeps_to(way, helm) and adds_up_without_drift(way, helm, turn_seconds, from, to)
  }

  claim every seconds in 1..=longest_limit_seconds {
    if leads_there(helm, one, other, from, to, seconds) {
      sails_within(result, seconds, turn_seconds)
    }
  }

  if not (helm.can_hold(one) and helm.can_hold(other)) { return none }
  (one_time, other_time) = try share_out(from.to(to), helm.made_good(one), helm.made_good(other))
  (first, second) = (board(helm, one, one_time), board(helm, other, other_time))

  // Checking where the boards end is what lets a proof rely on them, whatever rounding has done.
  if from.vector().plus(first.run.plus(second.run)).point() != to { return none }

  var zigzags = 0, corners = List<Point>()
  if style != :straight {
    shorter_run = min(first.run.length(), second.run.length())
    zigzags = (shorter_run / longest_board).ceil().to_int_clamped(1, most_zigzags)
    corners = [
      try from.vector().plus(first.run).point(),
      try from.vector().plus(second.run).point(),
    ]
  }

  // Rounding the buoy at the end is one more turn.
  seconds = try total_seconds(one_time + other_time, 2 * zigzags + 1, turn_seconds)
  Passage { style, first, second, zigzags, corners, seconds }
}

fn total_seconds(under_sail: F64, turns: Size, turn_seconds: TurnSeconds) -> PassageSeconds? {
  claim if result is some(total) and under_sail >= 0.0 {
    is_rounded_up(under_sail, total - turns * turn_seconds)
  }

  // Fifty of the slowest turns still leave this under a day.
  claim every whole in 1..=80_000 {
    if 0.0 <= under_sail <= F64(whole) and turns <= 50 {
      result is some(total) and total <= whole + 1 + turns * turn_seconds
    }
  }

  sailing = try under_sail.ceil().to_int(0, longest_passage)
  PassageSeconds.of(max(sailing + turns * turn_seconds, 1))
}

fn board(helm: Helm, heading: Bearing, seconds: F64) -> Board {
  Board { heading, seconds, run: helm.made_good(heading).times(seconds) }
}

// How long to spend at each of two velocities, so that together they cover `journey`.
fn share_out(journey: Vector, one: Vector, other: Vector) -> (F64, F64)? {
  spread = one.cross(other)
  if spread.abs() < 1e-9 { return none }
  (one_time, other_time) = (journey.cross(other) / spread, one.cross(journey) / spread)

  // When one heading leads right to the buoy, rounding can leave the other's time just below zero.
  if min(one_time, other_time) < -1e-6 { return none }
  (max(one_time, 0.0), max(other_time, 0.0))
}

// The heading on which the boat spends longer.
pub fn Passage.main_heading(self) -> Bearing {
  if @first.seconds >= @second.seconds { @first.heading } else { @second.heading }
}

// The boards in the order that they're sailed. A zigzag begins and ends with half a board on
// starboard tack, which keeps it to the middle of the leg.
pub fn Passage.boards(self) -> List<Board> {
  claim every sailed in result { @steers(sailed.heading) }

  if @style == :straight {
    run = @first.run.plus(@second.run)
    return [Board { heading: @main_heading(), seconds: @first.seconds + @second.seconds, run }]
  }

  share = 1.0 / F64(@zigzags)
  List.filled_by(2 * @zigzags + 1, i => {
    is_at_an_end = i == 0 or i == 2 * @zigzags
    whole = if i % 2 == 0 { @first } else { @second }
    whole.part(if is_at_an_end { share / 2.0 } else { share })
  })
}

fn Board.part(self, share: F64) -> Board {
  Board { heading: @heading, seconds: @seconds * share, run: @run.times(share) }
}

// The places where the boat starts, turns and arrives.
pub fn Passage.track(self, from: Point) -> List<Vector> {
  var here = from.vector()
  var places: List<Vector> = [here]
  for next in @boards() {
    here = here.plus(next.run)
    places.push(here)
  }

  places
}
