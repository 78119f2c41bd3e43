const usual = Allowance { waiting_minutes: 10, margin_percent: 25 }

fn pace(lap_seconds: Int?, limit_minutes: TimeLimit) -> Pace { Pace { lap_seconds, limit_minutes } }

test "the sailor with the least room sets the count, even if they aren't the slowest" {
  // With the margin, these laps take 10 and 5 minutes.
  expect suggest([pace(480, 60), pace(240, 25)], usual) == 3
}

test "a race may end just on the limit, but not a second after it" {
  expect seconds_afloat(3, 480, usual) == 40 * 60
  expect suggest([pace(480, 40)], usual) == 3
  expect suggest([pace(481, 40)], usual) == 2
}

test "no count fits if one sailor can't manage a lap" {
  expect suggest([pace(100, 60), pace(481, 20)], usual) is none
  expect suggest([pace(100, 60), pace(none, 480)], usual) is none
  expect suggest([pace(1, 5)], usual) is none
  expect suggest([], usual) is none
}
