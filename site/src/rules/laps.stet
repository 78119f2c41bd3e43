// How many laps a fleet has time for.
import json { Json }
import ./boat { TimeLimit, longest_limit_seconds }

pub type WaitingMinutes = Int where 0 <= it <= 120
pub type MarginPercent = Int where 0 <= it <= 100

// A lap takes at least a second.
pub type LapCount = Int where 1 <= it <= longest_limit_seconds

// What's added to the bare estimates before they're held against a sailor's limit.
pub data Allowance {
  // The time afloat outside the race. With a route that's the tow and the start, and without one
  // it's sailing out and home as well.
  waiting_minutes: WaitingMinutes,
  // For lulls, mistakes and tiring.
  margin_percent: MarginPercent,
}

pub Allowance is Json

// `trip_seconds` is the fleet's longest trip out and this boat's own trip home. It's none for a
// boat that can't sail both trips, as `lap_seconds` is for one that can't get round the course.
// `handicap` is how many seconds later the boat starts a pursuit, for each lap of the race.
pub data Pace { lap_seconds: Int?, trip_seconds: Int?, limit_minutes: TimeLimit, handicap: Int = 0 }
  where (lap_seconds else 1) >= 1 and (trip_seconds else 0) >= 0 and handicap >= 0

// The rule for a lap count: the waits, and the trips and laps with their margin, are within the
// limit. A later start is by the clock, so it needs no margin.
pub spec fn fits(laps: Int, pace: Pace, allowance: Allowance) -> Bool {
  (some(lap_seconds), some(trip_seconds)) = (pace.lap_seconds, pace.trip_seconds) else return false
  sailing = trip_seconds + laps * lap_seconds
  waiting = allowance.waiting_minutes * 60 + laps * pace.handicap
  waiting * 100 + sailing * (100 + allowance.margin_percent) <= pace.limit_minutes * 60 * 100
}

// The most whole laps that one sailor has time for, which may be 0.
pub fn most_laps(pace: Pace, allowance: Allowance) -> Int {
  claim result >= 0
  claim every laps: Int {
    if laps >= 1 { fits(laps, pace, allowance) == (laps <= result) }
  }

  lap_seconds = pace.lap_seconds else return 0
  spare = hundredths_to_race(pace, allowance) else return 0
  spare / (pace.handicap * 100 + lap_seconds * (100 + allowance.margin_percent))
}

// The latest that a sailor can leave the first buoy, in seconds after the first start. It's none
// if they can't finish, or if even leaving at that start would be too late.
pub fn head_home_by(pace: Pace, allowance: Allowance) -> Int? {
  claim every seconds: Int {
    if seconds >= 0 {
      is_back_in_time(seconds, pace, allowance) == (result is some(latest) and seconds <= latest)
    }
  }

  claim (result else 0) >= 0

  if pace.lap_seconds is none { return none }
  (try hundredths_to_race(pace, allowance)) / 100
}

// The time since the start is by the clock, so it needs no margin.
spec fn is_back_in_time(leaving: Int, pace: Pace, allowance: Allowance) -> Bool {
  (some(_), some(trip_seconds)) = (pace.lap_seconds, pace.trip_seconds) else return false
  (allowance.waiting_minutes * 60 + leaving) * 100 + trip_seconds * (100 + allowance.margin_percent)
    <= pace.limit_minutes * 60 * 100
}

// What the wait and the trips leave of a sailor's limit, in hundredths of a second. It's none if
// they're over it already.
fn hundredths_to_race(pace: Pace, allowance: Allowance) -> Int? {
  trips = (try pace.trip_seconds) * (100 + allowance.margin_percent)
  spare = (pace.limit_minutes - allowance.waiting_minutes) * 60 * 100 - trips
  if spare >= 0 { spare } else { none }
}

// The most whole laps that everyone has time for. It's none if no number fits, or nobody is racing.
pub fn suggest(paces: [Pace], allowance: Allowance) -> LapCount? {
  claim if result is some(laps) {
    laps >= 1
      and (every pace in paces { fits(laps, pace, allowance) })
      and (any pace in paces { not fits(laps + 1, pace, allowance) })
  }

  claim (result is none) == (paces.is_empty() or any pace in paces { not fits(1, pace, allowance) })

  laps = try paces.map(pace => most_laps(pace, allowance)).min()
  if laps >= 1 { laps } else { none }
}

// The time that's held against a sailor's limit, rounded up. It's none if they can't finish.
pub fn seconds_afloat(laps: Int, pace: Pace, allowance: Allowance) -> Int? {
  sailing = (try pace.trip_seconds) + laps * (try pace.lap_seconds)
  waiting = allowance.waiting_minutes * 60 + laps * pace.handicap
  waiting + (sailing * (100 + allowance.margin_percent)).ceil_div(100)
}

// The harm that the rule is there to prevent: someone is still on the water when their time is up,
// by the figure that the page shows or by the bare estimate.
pub proof fn nobody_stays_out_too_long(laps: Int, pace: Pace, allowance: Allowance) {
  require 1 <= laps <= 1_000_000, fits(laps, pace, allowance)
  claim pace.lap_seconds is some(lap_seconds)
    and pace.trip_seconds is some(trip_seconds)
    and seconds_afloat(laps, pace, allowance) is some(afloat)
    and trip_seconds + laps * (pace.handicap + lap_seconds) <= afloat <= pace.limit_minutes * 60
}
