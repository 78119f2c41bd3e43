// How figures are written.

// What a table shows in place of a figure that there isn't.
pub const dash = "–"

// A length of time as on a stopwatch, such as 12:05 or 1:02:05.
pub fn clock(seconds: Int) -> Text {
  (minutes, rest) = (seconds / 60, (seconds % 60).zero_pad(2))
  if minutes < 60 {
    "{minutes}:{rest}"
  } else {
    "{minutes / 60}:{(minutes % 60).zero_pad(2)}:{rest}"
  }
}

pub fn clock_or_dash(seconds: Int?) -> Text { seconds.map(clock) else dash }

// This rounds up, so that a time that's over a limit never looks as if it's within it.
pub fn whole_minutes(seconds: Int) -> Int { seconds.ceil_div(60) }

pub fn meters(distance: Int) -> Text { "{distance.with_commas()} m" }

pub fn and_list(names: [Text]) -> Text {
  last = names.last() else return ""
  if names.size == 1 { last } else { "{names[..names.size - 1].join(", ")} and {last}" }
}

expect clock(5) == "0:05" and clock(725) == "12:05" and clock(3725) == "1:02:05"
expect whole_minutes(2400) == 40 and whole_minutes(2401) == 41
expect and_list(["a"]) == "a" and and_list(["a", "b", "c"]) == "a, b and c"
