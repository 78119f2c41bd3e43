import test_tabs { css }
import ../helpers { open_with, rows }
import ../rules/boat { Boat }
import ../rules/samples {
  creeping_boat, northerly, pointing_boat, there_and_back, with_a_beat_home,
}
import ../rules/setup { Setup }
import ../rules/weather { Weather }

with test_tabs

test "each racing sailor has their own trips, and a time to head home that allows for the slowest out" {
  ben = Boat { ..pointing_boat, id: 2, sailor: "Ben", turn_seconds: 110 }
  resting = Boat { ..creeping_boat, id: 3, sailor: "Cy", is_racing: false }
  tab = open_with(Setup { ..with_a_beat_home, boats: [pointing_boat, ben, resting] })
  expect tab.texts(css(".sheet-trips th")) == ["Sailor", "Out", "Home", "Head home by"]

  // Of the 3,000 s after the wait, Ann's trips take 1.2 * (422 + 417) and Ben's 1.2 * (422 + 917).
  expect rows(tab, "trips") == ["Ann 5:22 6:57 33:13", "Ben 7:02 15:17 23:13"]
  expect tab.has_text(css(".sheet-trips .hint"), "It assumes the estimated trip home")
}

test "a boat that can't get home still holds up the start, and has no time to head home" {
  ben = Boat { ..creeping_boat, id: 2, sailor: "Ben", turn_seconds: 110 }
  tab = open_with(Setup { ..with_a_beat_home, boats: [pointing_boat, ben] })
  expect rows(tab, "trips") == ["Ann 5:22 6:57 33:13", "Ben 7:02 – –"]
}

test "a boat that can't get out has no time to head home, and nobody waits for it" {
  ben = Boat { ..creeping_boat, id: 2, sailor: "Ben" }
  weather = Weather { ..northerly, wind_from: 180 }
  tab = open_with(Setup { ..with_a_beat_home, weather, boats: [pointing_boat, ben] })
  expect rows(tab, "trips") == ["Ann 6:57 5:22 35:13", "Ben – 5:22 –"]
}

test "a boat that can sail both trips but can't get round has no time to head home" {
  tab = open_with(Setup {
    ..there_and_back,
    boats: [creeping_boat],
    waypoints: [there_and_back.buoys[0].at],
  })

  expect rows(tab, "trips") == ["Ann 0:10 0:10 –"]
}

test "the table of trips is there only with a route, and lists a fleet of any size" {
  expect not open_with(there_and_back).is_visible("Out and home")
  for size in [0, 60] {
    boats = List.filled_by(size, id => Boat { ..pointing_boat, id })
    tab = open_with(Setup { ..with_a_beat_home, boats })
    expect tab.is_visible("Out and home") and tab.count(css(".sheet-trips td strong")) == size
  }
}
