// What has to be true of an estimate for one leg. Nothing in this file runs.
import ./compass { angle_between }
import ./geometry { Point, Vector }
import ./helm { Helm }
import ./passage { Board, Passage }

// A boat that sails the boards reaches the buoy, and does so within the passage's time.
pub spec fn adds_up(passage: Passage, helm: Helm, from: Point, to: Point) -> Bool {
  goes_at_its_speed(passage.first, helm)
    and goes_at_its_speed(passage.second, helm)
    and ends_at(from, passage.first.run.plus(passage.second.run), to)
    and is_timed_in_full(passage, helm)
    and has_its_corners(passage, from)
}

spec fn goes_at_its_speed(board: Board, helm: Helm) -> Bool {
  board.seconds >= 0.0 and identical(board.run, helm.made_good(board.heading).times(board.seconds))
}

spec fn ends_at(from: Point, run: Vector, place: Point) -> Bool {
  place.is_nearest_to(from.vector().plus(run))
}

// The time is that of the boards, rounded up, and of a turn for each tack or gybe and for the buoy.
spec fn is_timed_in_full(passage: Passage, helm: Helm) -> Bool {
  turning = (2 * passage.zigzags + 1) * helm.turn_seconds
  is_rounded_up(passage.first.seconds + passage.second.seconds, passage.seconds - turning)
}

pub spec fn is_rounded_up(exact: F64, whole: Int) -> Bool { exact <= F64(whole) <= exact + 1.001 }

// A zigzag's corners are where each board would end, if it were sailed first and all at once. A
// passage without them is sailed as good as straight.
spec fn has_its_corners(passage: Passage, from: Point) -> Bool {
  if passage.corners is [one, other] {
    ends_at(from, passage.first.run, one) and ends_at(from, passage.second.run, other)
  } else {
    angle_between(passage.first.heading, passage.second.heading) <= 1
  }
}
