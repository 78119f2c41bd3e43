const usual = Allowance { waiting_minutes: 10, margin_percent: 25 }

fn pace(lap_seconds: Int?, limit_minutes: TimeLimit, trips: Int? = 0) -> Pace {
  Pace { lap_seconds, trip_seconds: trips, limit_minutes }
}

test "the sailor with the least room sets the count, even if they aren't the slowest" {
  // With the margin, these laps take 10 and 5 minutes.
  expect suggest([pace(480, 60), pace(240, 25)], usual) == 3
}

test "a race may end just on the limit, but not a second after it" {
  expect seconds_afloat(3, pace(480, 40), usual) == 40 * 60
  expect suggest([pace(480, 40)], usual) == 3
  expect suggest([pace(481, 40)], usual) == 2
}

test "no count fits if one sailor can't manage a lap" {
  expect suggest([pace(100, 60), pace(481, 20)], usual) is none
  expect suggest([pace(100, 60), pace(none, 480)], usual) is none
  expect suggest([pace(1, 5)], usual) is none
  expect suggest([], usual) is none
}

test "the trips get the margin, and may end just on the limit" {
  expect seconds_afloat(2, pace(480, 40, trips: 480), usual) == 40 * 60
  expect suggest([pace(480, 40, trips: 480)], usual) == 2
  expect suggest([pace(480, 40, trips: 481)], usual) == 1
  expect suggest([pace(1, 40, trips: 1441)], usual) is none
}

test "the margin is rounded up once, on the trips and the laps together" {
  expect seconds_afloat(1, pace(1, 40, trips: 3), usual) == 10 * 60 + 5
}

test "a boat that can't sail a trip can't finish" {
  expect suggest([pace(100, 60), pace(100, 480, trips: none)], usual) is none
  expect seconds_afloat(1, pace(100, 480, trips: none), usual) is none
}

test "the time to head home is rounded down, and may be the start itself but no earlier" {
  // The wait leaves 1,800 s, and each second of the trips takes 1.25 of them.
  trips: List<Int> = [0, 1, 4, 1439, 1440, 1441]
  expect trips.map(seconds => head_home_by(pace(480, 40, trips: seconds), usual) else -1)
    == [1800, 1798, 1795, 1, 0, -1]

  // These trips take 60.18 s of a minute.
  slight = Allowance { waiting_minutes: 0, margin_percent: 2 }
  expect head_home_by(pace(480, 1, trips: 59), slight) is none
}

test "a boat that can't finish has no time to head home" {
  expect head_home_by(pace(none, 40), usual) is none
  expect head_home_by(pace(480, 40, trips: none), usual) is none
}

test "a later start counts with no margin, and may bring a sailor just to their limit" {
  // With the margin a lap takes 5 minutes, and each puts the start back by 5 more.
  chasing = Pace { ..pace(240, 40), handicap: 300 }
  expect seconds_afloat(3, chasing, usual) == 40 * 60
  expect suggest([chasing], usual) == 3
  expect suggest([Pace { ..chasing, handicap: 301 }], usual) == 2
  expect suggest([Pace { ..chasing, handicap: 1501 }], usual) is none
}
