import test_tabs { css }
import ../helpers { cells, column, open_with, verdict, verdict_and_reason }
import ../rules/boat { Boat }
import ../rules/geometry { point }
import ../rules/samples {
  northerly, pointing_boat, creeping_boat, there_and_back, with_a_beat_home,
}
import ../rules/setup { Setup }
import ../rules/weather { Weather }

with test_tabs

fn with_ben(limit_minutes: Int) -> Setup {
  ben = Boat { ..pointing_boat, id: 2, sailor: "Ben", limit_minutes }
  Setup { ..there_and_back, boats: [pointing_boat, ben] }
}

// A lap takes 739 s, or 14.78 minutes with its margin, and the wait is 10 minutes.
test "the laps are set by the tightest limit, and the page says whose it is" {
  tab = open_with(with_ben(40))
  expect verdict_and_reason(tab) == "Sail 2 laps One more would keep Ben out too long."
  expect tab.texts(css(".limits li")) == ["Ann 40 of 60 min", "Ben 40 of 40 min"]
  expect tab.attribute(css(".limits li:first-child .bar span"), "style")?.contains("66%") == true
  expect tab.count(css(".limits .over")) == 0
}

test "a race that ends just on a limit isn't shown as over it" {
  // Each lap is 800 m of beam reach, which takes 390 s, and two turns of 15 s.
  ann = Boat { ..pointing_boat, turn_seconds: 15, limit_minutes: 52 }
  weather = Weather { ..northerly, wind_from: 90 }
  tab = open_with(Setup { ..there_and_back, weather, boats: [ann] })
  expect verdict(tab) == "Sail 5 laps"
  expect cells(tab, "times")[3..5] == ["52:00", "52:00"]
  expect tab.count(css(".over")) == 0
}

test "the page says so when not even one lap fits" {
  tab = open_with(with_ben(24))
  expect verdict_and_reason(tab) == "No lap count fits Even one lap would keep Ben out too long."
  expect tab.texts(css(".limits .over")) == ["Ben 25 of 24 min"]
}

test "the page names a leg that can't be sailed" {
  flood = Weather { ..northerly, current_toward: 0, current_knots: 4.0 }
  tab = open_with(Setup { ..with_ben(40), weather: flood })
  expect verdict_and_reason(tab)
    == "No lap count fits Ann and Ben can't sail B → A in this wind and current."
  expect tab.texts(css(".limits .over")) == ["Ann can't finish", "Ben can't finish"]
}

test "an empty fleet gets no lap count" {
  tab = open_with(Setup { ..there_and_back, boats: [] })
  expect verdict(tab) == "Nobody is racing"
}

// He takes 100 s more than Ann to round a buoy, so his trip out is 422 s and his lap 416 s. His
// beat home has five turns, and takes 917 s.
const slow_to_turn = Boat { ..pointing_boat, id: 2, sailor: "Ben", turn_seconds: 110 }

test "everyone is charged the longest trip out, and their own trip home" {
  tab = open_with(Setup { ..with_a_beat_home, boats: [pointing_boat, slow_to_turn] })
  expect verdict_and_reason(tab) == "Sail 2 laps One more would keep Ben out too long."

  // Ann sails for 422 + 432 + 417 s, and Ben for 422 + 832 + 917 s.
  expect column(tab, "times", 4) == ["35:26", "53:26"]
  expect tab.texts(css(".limits li")) == ["Ann 36 of 60 min", "Ben 54 of 60 min"]
}

test "nobody waits for a boat that's sitting out" {
  boats = [pointing_boat, Boat { ..slow_to_turn, is_racing: false }]
  tab = open_with(Setup { ..with_a_beat_home, boats })

  // Ann sails for 322 + 8 * 216 + 417 s.
  expect verdict(tab) == "Sail 8 laps"
  expect column(tab, "times", 4) == ["59:21"]
}

test "a boat that can get round but not out, or not home, can't finish" {
  (wind_from, leg) = each((0, "A → 1"), (180, "1 → A"))
  ben = Boat { ..creeping_boat, id: 2, sailor: "Ben" }
  weather = Weather { ..northerly, wind_from }
  tab = open_with(Setup { ..with_a_beat_home, weather, boats: [pointing_boat, ben] })
  expect verdict_and_reason(tab)
    == "No lap count fits Ben can't sail {leg} in this wind and current."
  expect tab.texts(css(".limits .over")) == ["Ben can't finish"]
  expect tab.texts(css(".sheet-times tbody tr:last-child td"))[1..4].map(it => it == "–")
    == [false, false, true]
}

test "the reason names the first leg that can't be sailed, in the order that they're sailed" {
  // Nothing that leads south can be sailed.
  flood = Weather { ..northerly, current_toward: 0, current_knots: 4.0 }
  (waypoint, leg) = each((point(500, 400), "1 → A"), (point(500, 650), "B → A"))
  tab = open_with(Setup { ..there_and_back, weather: flood, waypoints: [waypoint] })
  expect tab.texts(css(".verdict p")) == ["Ann can't sail {leg} in this wind and current."]
}
