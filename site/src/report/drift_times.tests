// The times that the page gives when a current sets a boat back while it turns.
import test_tabs { BrowserTab, css, open_tab }
import ../helpers { column, open_with, rows, verdict }
import ../rules/bay { Place }
import ../rules/compass { Bearing }
import ../rules/example { Model, example }
import ../rules/geometry { point }
import ../rules/laps { Allowance }
import ../rules/setup { Buoy, Setup }
import ../rules/weather { CurrentSpeed, Weather }

with test_tabs

// Dana alone in the example's bay, with no route, in 9 knots of wind and a current that runs south.
fn dana_in(
  wind_from: Bearing,
  current_knots: CurrentSpeed,
  start: Place = point(500, 500),
  mark: Place = point(500, 200),
) -> Setup {
  Setup {
    ..example,
    weather: Weather { wind_from, wind_knots: 9, current_toward: 180, current_knots },
    buoys: [Buoy { id: 0, at: start }, Buoy { id: 1, at: mark }],
    boats: [Model.hansa_303.boat(0, "Dana", 55)],
    allowance: Allowance { ..example.allowance, waiting_minutes: 10 },
    waypoints: [],
  }
}

fn leg_times(tab: BrowserTab) -> List<Text> { column(tab, "legs", 6) }

test "a beat into a foul current has to win back what its turns lose" {
  // Ten tacks and a buoy take 132 s, in which the current runs 68 m.
  tab = open_with(dana_in(0, 1.0))
  expect verdict(tab) == "No lap count fits"
  expect tab.texts(css(".limits .over")) == ["Dana 59 of 55 min"]
  expect rows(tab, "legs") == [
    "A → B Shallows 10 tacks 300 m 310° and 050° 50° 39:12",
    "B → A Straight 300 m 180° 180° 3:08",
  ]
  expect tab.texts(css(".race-clock")) == ["0:00 of 42:20"]
}

test "with no current, a leg's time has no drift to win back" {
  tab = open_with(dana_in(0, 0.0))
  expect leg_times(tab) == ["7:56", "4:09"] and verdict(tab) == "Sail 3 laps"
}

test "a straight leg drifts while the buoy is rounded, and a fair drift earns nothing" {
  tab = open_with(dana_in(270, 1.0))
  expect column(tab, "legs", 2) == ["Straight", "Straight"]
  expect leg_times(tab) == ["5:05", "2:41"] and verdict(tab) == "Sail 5 laps"
}

test "a leg can't be sailed if one turn sweeps the boat past the buoy for good" {
  // The drift is 25 m, on a leg of 20.
  tab = open_with(dana_in(270, 4.0, start: point(500, 300), mark: point(500, 320)))
  expect rows(tab, "legs")[0] == "A → B Can't be sailed 20 m – – –"
}

test "the example's laps allow for its slight current" {
  tab = open_tab("/")
  expect column(tab, "times", 2) == ["16:42", "13:25", "11:02", "11:39"]
  expect verdict(tab) == "Sail 2 laps"
}
