// What has to be true of an estimate for one leg. Nothing in this file runs.
import ./boat { TurnSeconds, longest_limit_seconds }
import ./compass { Bearing, angle_between, turned }
import ./geometry { Point, Vector }
import ./helm { Helm }
import ./passage { Board, Passage, keeps_to, without_drift }

// A boat that sails the boards reaches the buoy, and does so within the passage's time.
pub spec fn adds_up(passage: Passage, helm: Helm, from: Point, to: Point) -> Bool {
  sails_to(passage, helm, from, to)
    and is_timed_in_full(passage, helm, from, to)
    and wins_back_its_drift(passage, helm, from, to)
    and has_its_corners(passage, from)
}

// The same, for a way that's timed as if its turns lost no ground.
pub spec fn adds_up_without_drift(
  way: Passage,
  helm: Helm,
  turn_seconds: TurnSeconds,
  from: Point,
  to: Point,
) -> Bool {
  sails_to(way, helm, from, to)
    and is_rounded_up(under_sail(way), way.seconds - turning(way, turn_seconds))
    and has_its_corners(way, from)
}

spec fn sails_to(passage: Passage, helm: Helm, from: Point, to: Point) -> Bool {
  goes_at_its_speed(passage.first, helm)
    and goes_at_its_speed(passage.second, helm)
    and ends_at(from, passage.first.run.plus(passage.second.run), to)
}

spec fn goes_at_its_speed(board: Board, helm: Helm) -> Bool {
  board.seconds >= 0.0 and identical(board.run, helm.made_good(board.heading).times(board.seconds))
}

spec fn ends_at(from: Point, run: Vector, place: Point) -> Bool {
  place.is_nearest_to(from.vector().plus(run))
}

spec fn under_sail(passage: Passage) -> F64 { passage.first.seconds + passage.second.seconds }

// There's a turn for each tack or gybe, and for the buoy.
spec fn turning(passage: Passage, turn_seconds: TurnSeconds) -> Int {
  (2 * passage.zigzags + 1) * turn_seconds
}

// A boat is stopped in the water while it turns, and the current carries it off. This is the place
// from which all of that drift would end at the buoy.
spec fn up_current(passage: Passage, helm: Helm, buoy: Point) -> Vector {
  buoy.vector().minus(helm.current.times(F64(turning(passage, helm.turn_seconds))))
}

// The time is that of the turns, and of the boards, rounded up. It's longer only if there's a
// drift, and then by no more than it takes to win that back, to within a second.
spec fn is_timed_in_full(passage: Passage, helm: Helm, from: Point, to: Point) -> Bool {
  sailing = passage.seconds - turning(passage, helm.turn_seconds)
  is_all_needed = up_current(passage, helm, to).point() is some(place)
    and place != to
    and every seconds in 1..=longest_limit_seconds {
      if has_a_way(helm, from, place, seconds) { sailing <= seconds + 1 }
    }

  under_sail(passage) <= F64(sailing)
    and (is_rounded_up(under_sail(passage), sailing) or is_all_needed)
}

// The harm to prevent: the time runs out with the boat still down-current of the buoy.
spec fn wins_back_its_drift(passage: Passage, helm: Helm, from: Point, to: Point) -> Bool {
  any place: Point {
    place.is_nearest_to(up_current(passage, helm, to))
      and can_reach(place, passage.seconds - turning(passage, helm.turn_seconds), helm, from)
  }
}

spec fn can_reach(place: Point, seconds: Int, helm: Helm, from: Point) -> Bool {
  any way: Passage {
    keeps_to(way, helm) and sails_to(way, helm, from, place) and under_sail(way) <= F64(seconds)
  }
}

pub spec fn is_rounded_up(exact: F64, whole: Int) -> Bool { exact <= F64(whole) <= exact + 1.001 }

// A zigzag's corners are where each board would end, if it were sailed first and all at once. A
// passage without them is sailed as good as straight.
spec fn has_its_corners(passage: Passage, from: Point) -> Bool {
  if passage.corners is [one, other] {
    ends_at(from, passage.first.run, one) and ends_at(from, passage.second.run, other)
  } else {
    angle_between(passage.first.heading, passage.second.heading) <= 1
  }
}

// The boat has no way to the buoy, or none that wins back the drift of the way that it would take.
// A way that's longer than any sailor's limit is as good as none.
pub spec fn is_out_of_reach(helm: Helm, from: Point, to: Point) -> Bool {
  way = without_drift(helm, from, to)
    else return not has_a_way(helm, from, to, longest_limit_seconds)
  place = up_current(way, helm, to).point() else return true
  place != to and not has_a_way(helm, from, place, longest_limit_seconds)
}

// Whether the boat can sail there in this time by holding a line, or on its best tacks or gybes.
pub spec fn has_a_way(helm: Helm, from: Point, to: Point, seconds: Int) -> Bool {
  (any heading in 0..360 {
    leads_there(helm, heading, turned(heading, 1), from, to, seconds)
  })
    or zigzags_there(helm, helm.breeze_from, from, to, seconds)
    or zigzags_there(helm, turned(helm.breeze_from, 180), from, to, seconds)
}

spec fn zigzags_there(helm: Helm, goal: Bearing, from: Point, to: Point, seconds: Int) -> Bool {
  helm.best_tacks(goal) is some(tacks)
    and leads_there(helm, tacks.starboard, tacks.port, from, to, seconds)
}

// Whether a time on one heading and a time on the other take the boat there within `seconds`,
// without going over the horizon. The times are by Cramer's rule, with an allowance for rounding.
pub spec fn leads_there(
  helm: Helm,
  one: Bearing,
  other: Bearing,
  from: Point,
  to: Point,
  seconds: Int,
) -> Bool {
  opaque

  (first, second, journey) = (helm.made_good(one), helm.made_good(other), from.to(to))
  spread = first.cross(second)
  times = (journey.cross(second) / spread, first.cross(journey) / spread)
  (first_time, second_time) = (max(times.0, 0.0), max(times.1, 0.0))
  (first_run, second_run) = (first.times(first_time), second.times(second_time))

  helm.can_hold(one)
    and helm.can_hold(other)
    and spread.abs() >= 1e-9
    and min(times.0, times.1) >= -1e-6
    and 0.0 <= first_time + second_time <= F64(seconds)
    and from.vector().plus(first_run.plus(second_run)).point() == some(to)
    and from.vector().plus(first_run).point() is not none
    and from.vector().plus(second_run).point() is not none
}
