// How many laps a fleet has time for.
import json { Json }
import ./boat { TimeLimit }

pub type WaitingMinutes = Int where 0 <= it <= 120
pub type MarginPercent = Int where 0 <= it <= 100

// What's added to the bare estimates before they're held against a sailor's limit.
pub data Allowance {
  // The time afloat outside the race: sailing out, waiting for the start and sailing home.
  waiting_minutes: WaitingMinutes,
  // For lulls, mistakes and tiring.
  margin_percent: MarginPercent,
}

pub Allowance is Json

// `lap_seconds` is none for a boat that can't get round the course.
pub data Pace { lap_seconds: Int?, limit_minutes: TimeLimit } where (lap_seconds else 1) >= 1

// The rule for a lap count: the wait and the laps, with their margin, are within the limit.
pub spec fn fits(laps: Int, pace: Pace, allowance: Allowance) -> Bool {
  lap_seconds = pace.lap_seconds else return false
  allowance.waiting_minutes * 60 * 100 + laps * lap_seconds * (100 + allowance.margin_percent)
    <= pace.limit_minutes * 60 * 100
}

// The most whole laps that one sailor has time for, which may be 0.
pub fn most_laps(pace: Pace, allowance: Allowance) -> Int {
  claim result >= 0
  claim every laps: Int {
    if laps >= 1 { fits(laps, pace, allowance) == (laps <= result) }
  }

  lap_seconds = pace.lap_seconds else return 0
  racing_minutes = max(pace.limit_minutes - allowance.waiting_minutes, 0)
  racing_minutes * 60 * 100 / (lap_seconds * (100 + allowance.margin_percent))
}

// The most whole laps that everyone has time for. It's none if no number fits, or nobody is racing.
pub fn suggest(paces: [Pace], allowance: Allowance) -> Int? {
  claim if result is some(laps) {
    laps >= 1
      and (every pace in paces { fits(laps, pace, allowance) })
      and (any pace in paces { not fits(laps + 1, pace, allowance) })
  }

  claim (result is none) == (paces.is_empty() or any pace in paces { not fits(1, pace, allowance) })

  laps = try paces.map(pace => most_laps(pace, allowance)).min()
  if laps >= 1 { laps } else { none }
}

// The time that's held against a sailor's limit, rounded up.
pub fn seconds_afloat(laps: Int, lap_seconds: Int, allowance: Allowance) -> Int {
  allowance.waiting_minutes * 60
    + (laps * lap_seconds * (100 + allowance.margin_percent)).ceil_div(100)
}

// The harm that the rule is there to prevent: someone is still on the water when their time is up,
// by the figure that the page shows or by the bare estimate.
pub proof fn nobody_stays_out_too_long(laps: Int, pace: Pace, allowance: Allowance) {
  require 1 <= laps <= 1_000_000, fits(laps, pace, allowance)
  claim pace.lap_seconds is some(lap_seconds)
    and laps * lap_seconds <= seconds_afloat(laps, lap_seconds, allowance)
    and seconds_afloat(laps, lap_seconds, allowance) <= pace.limit_minutes * 60
}
