// What has to be true of an estimate for one leg. Nothing in this file runs.
import ./compass { Bearing, angle_between, turned }
import ./geometry { Point, Vector }
import ./helm { Helm }
import ./passage { Board, Passage, keeps_to }

// A boat that sails the boards reaches the buoy, and does so within the passage's time.
pub spec fn adds_up(passage: Passage, helm: Helm, from: Point, to: Point) -> Bool {
  sails_to(passage, helm, from, to)
    and is_timed_in_full(passage, helm)
    and wins_back_its_drift(passage, helm, from, to)
    and has_its_corners(passage, from)
}

spec fn sails_to(passage: Passage, helm: Helm, from: Point, to: Point) -> Bool {
  goes_at_its_speed(passage.first, helm)
    and goes_at_its_speed(passage.second, helm)
    and ends_at(from, passage.first.run.plus(passage.second.run), to)
}

spec fn goes_at_its_speed(board: Board, helm: Helm) -> Bool {
  board.seconds >= 0.0 and identical(board.run, helm.made_good(board.heading).times(board.seconds))
}

spec fn ends_at(from: Point, run: Vector, place: Point) -> Bool {
  place.is_nearest_to(from.vector().plus(run))
}

// The time is that of the boards, rounded up, and of a turn for each tack or gybe and for the buoy.
spec fn is_timed_in_full(passage: Passage, helm: Helm) -> Bool {
  turning = (2 * passage.zigzags + 1) * helm.turn_seconds
  is_rounded_up(passage.first.seconds + passage.second.seconds, passage.seconds - turning)
}

// A boat is stopped in the water while it turns, and the current carries it off. The rest of its time
// has to be enough to sail to the place from which that drift ends at the buoy.
spec fn wins_back_its_drift(passage: Passage, helm: Helm, from: Point, to: Point) -> Bool {
  turning = (2 * passage.zigzags + 1) * helm.turn_seconds
  any place: Point {
    place.is_nearest_to(to.vector().minus(helm.current.times(F64(turning))))
      and can_reach(place, passage.seconds - turning, helm, from)
  }
}

spec fn can_reach(place: Point, seconds: Int, helm: Helm, from: Point) -> Bool {
  any way: Passage {
    keeps_to(way, helm)
      and sails_to(way, helm, from, place)
      and way.first.seconds + way.second.seconds <= F64(seconds)
  }
}

pub spec fn is_rounded_up(exact: F64, whole: Int) -> Bool { exact <= F64(whole) <= exact + 1.001 }

// A zigzag's corners are where each board would end, if it were sailed first and all at once. A
// passage without them is sailed as good as straight.
spec fn has_its_corners(passage: Passage, from: Point) -> Bool {
  if passage.corners is [one, other] {
    ends_at(from, passage.first.run, one) and ends_at(from, passage.second.run, other)
  } else {
    angle_between(passage.first.heading, passage.second.heading) <= 1
  }
}

// Whether the boat can get there by holding a line, or on its best tacks or its best gybes.
pub spec fn has_a_way(helm: Helm, from: Point, to: Point) -> Bool {
  (any heading in 0..360 { leads_there(helm, heading, turned(heading, 1), from, to) })
    or zigzags_there(helm, helm.breeze_from, from, to)
    or zigzags_there(helm, turned(helm.breeze_from, 180), from, to)
}

spec fn zigzags_there(helm: Helm, goal: Bearing, from: Point, to: Point) -> Bool {
  helm.best_tacks(goal) is some(tacks) and leads_there(helm, tacks.starboard, tacks.port, from, to)
}

// No sailor's limit is longer than this.
const eight_hours = 8.0 * 3600.0

// Whether a time on one heading and a time on the other take the boat there within eight hours,
// without going over the horizon. The times are by Cramer's rule, with an allowance for rounding.
pub spec fn leads_there(helm: Helm, one: Bearing, other: Bearing, from: Point, to: Point) -> Bool {
  opaque

  (first, second, journey) = (helm.made_good(one), helm.made_good(other), from.to(to))
  spread = first.cross(second)
  times = (journey.cross(second) / spread, first.cross(journey) / spread)
  (first_time, second_time) = (max(times.0, 0.0), max(times.1, 0.0))
  (first_run, second_run) = (first.times(first_time), second.times(second_time))

  helm.can_hold(one)
    and helm.can_hold(other)
    and spread.abs() >= 1e-9
    and min(times.0, times.1) >= -1e-6
    and 0.0 <= first_time + second_time <= eight_hours
    and from.vector().plus(first_run.plus(second_run)).point() == some(to)
    and from.vector().plus(first_run).point() is not none
    and from.vector().plus(second_run).point() is not none
}
