import test_tabs { css }
import ../helpers { open_with }
import ../rules/boat { Boat }
import ../rules/samples { northerly, pointing_boat, there_and_back }
import ../rules/setup { Setup }
import ../rules/weather { Weather }

with test_tabs

fn with_ben(limit_minutes: Int) -> Setup {
  ben = Boat { ..pointing_boat, id: 2, sailor: "Ben", limit_minutes }
  Setup { ..there_and_back, boats: [pointing_boat, ben] }
}

// A lap takes 739 s, or 14.78 minutes with its margin, and the wait is 10 minutes.
test "the laps are set by the tightest limit, and the page says whose it is" {
  tab = open_with(with_ben(40))
  expect tab.texts(css(".verdict [role=status]"))
    == ["Sail 2 laps One more would keep Ben out too long."]
  expect tab.texts(css(".limits li")) == ["Ann 40 of 60 min", "Ben 40 of 40 min"]
  expect tab.attribute(css(".limits li:first-child .bar span"), "style")?.contains("66%") == true
  expect tab.count(css(".limits .over")) == 0
}

test "a race that ends just on a limit isn't shown as over it" {
  // Each lap is 800 m of beam reach, which takes 390 s, and two turns of 15 s.
  ann = Boat { ..pointing_boat, turn_seconds: 15, limit_minutes: 52 }
  weather = Weather { ..northerly, wind_from: 90 }
  tab = open_with(Setup { ..there_and_back, weather, boats: [ann] })
  expect tab.texts(css(".verdict h2")) == ["Sail 5 laps"]
  expect tab.texts(css(".sheet-times tbody td"))[3..5] == ["52:00", "52:00"]
  expect tab.count(css(".over")) == 0
}

test "the page says so when not even one lap fits" {
  tab = open_with(with_ben(24))
  expect tab.texts(css(".verdict [role=status]"))
    == ["No lap count fits Even one lap would keep Ben out too long."]
  expect tab.texts(css(".limits .over")) == ["Ben 25 of 24 min"]
}

test "the page names a leg that can't be sailed" {
  flood = Weather { ..northerly, current_toward: 0, current_knots: 4.0 }
  tab = open_with(Setup { ..with_ben(40), weather: flood })
  expect tab.texts(css(".verdict [role=status]"))
    == ["No lap count fits Ann and Ben can't sail B → A in this wind and current."]
  expect tab.texts(css(".limits .over")) == ["Ann can't finish", "Ben can't finish"]
}

test "an empty fleet gets no lap count" {
  tab = open_with(Setup { ..there_and_back, boats: [] })
  expect tab.texts(css(".verdict h2")) == ["Nobody is racing"]
}
