// What the page says when a current sets a boat back while it turns.
import test_tabs { BrowserTab, css, open_tab }
import ../helpers { column, enter, open_with, rows, verdict }
import ../rules/bay { Place }
import ../rules/compass { Bearing }
import ../rules/example { Model, example }
import ../rules/geometry { point }
import ../rules/laps { Allowance }
import ../rules/setup { Buoy, Setup }
import ../rules/weather { CurrentSpeed, Weather }

with test_tabs

// Dana alone in the example's bay, with no route, in 9 knots of wind and a current that runs south.
fn dana_in(
  wind_from: Bearing,
  current_knots: CurrentSpeed,
  start: Place = point(500, 500),
  mark: Place = point(500, 200),
) -> Setup {
  Setup {
    ..example,
    weather: Weather { wind_from, wind_knots: 9, current_toward: 180, current_knots },
    buoys: [Buoy { id: 0, at: start }, Buoy { id: 1, at: mark }],
    boats: [Model.hansa_303.boat(0, "Dana", 55)],
    allowance: Allowance { ..example.allowance, waiting_minutes: 10 },
    waypoints: [],
  }
}

fn leg_times(tab: BrowserTab) -> List<Text> { column(tab, "legs", 6) }

test "a beat into a foul current has to win back what its turns lose" {
  // Ten tacks and a buoy take 132 s, in which the current runs 68 m.
  tab = open_with(dana_in(0, 1.0))
  expect verdict(tab) == "No lap count fits"
  expect tab.texts(css(".limits .over")) == ["Dana 59 of 55 min"]
  expect rows(tab, "legs") == [
    "A → B Shallows 10 tacks 300 m 310° and 050° 50° 39:12",
    "B → A Straight 300 m 180° 180° 3:08",
  ]
  expect tab.texts(css(".race-clock")) == ["0:00 of 42:20"]
}

test "with no current, there's nothing to win back" {
  tab = open_with(dana_in(0, 0.0))
  expect leg_times(tab) == ["7:56", "4:09"] and verdict(tab) == "Sail 3 laps"
}

test "a straight leg drifts while the buoy is rounded, and a fair drift earns nothing" {
  tab = open_with(dana_in(270, 1.0))
  expect column(tab, "legs", 2) == ["Straight", "Straight"]
  expect leg_times(tab) == ["5:05", "2:41"] and verdict(tab) == "Sail 5 laps"
}

test "a leg can't be sailed if one turn sweeps the boat past the buoy for good" {
  // The drift is 25 m, on a leg of 20.
  tab = open_with(dana_in(270, 4.0, start: point(500, 300), mark: point(500, 320)))
  expect rows(tab, "legs")[0] == "A → B Can't be sailed 20 m – – –"
}

test "the example's laps allow for its slight current" {
  tab = open_tab("/")
  expect column(tab, "times", 2) == ["16:42", "13:25", "11:02", "11:39"]
  expect verdict(tab) == "Sail 2 laps"
}

// The example, with two buoys to the west of The Knuckle and a current that runs toward it. In one
// turn Tom drifts 21 m, and nobody else more than 12.
fn off_the_knuckle(east: Int) -> Setup {
  Setup {
    ..example,
    weather: Weather { wind_from: 0, wind_knots: 12, current_toward: 90, current_knots: 2.0 },
    buoys: [Buoy { id: 0, at: point(450, 420) }, Buoy { id: 1, at: point(east, 420) }],
  }
}

fn shallows_check(tab: BrowserTab) -> List<Text> { tab.texts(css(".check-shallows :is(h3, p)")) }

const clear: List<Text> = ["Clear of the shallows", "No leg's sailing area touches any."]

const both_legs: List<Text> = [
  "2 legs risk running aground",
  "A → B takes in The Knuckle.",
  "B → A takes in The Knuckle.",
]

test "a drift onto the shallows at a buoy flags both its legs, and changes no figure" {
  tab = open_with(off_the_knuckle(722))
  expect shallows_check(tab) == both_legs
  expect verdict(tab) == "Sail 4 laps"
  expect tab.has_text(css(".check-cover p"), "Dana may be 323 m off")
}

test "there's no flag with no current, or with one that runs the other way" {
  setup = off_the_knuckle(722)
  slack = Setup { ..setup, weather: Weather { ..setup.weather, current_knots: 0.0 } }
  ebb = Setup { ..setup, weather: Weather { ..setup.weather, current_toward: 270 }, waypoints: [] }
  expect shallows_check(open_with(each(slack, ebb))) == clear
}

test "each racing boat drifts for its own turning time" {
  expect shallows_check(open_with(off_the_knuckle(700))) == clear
  tab = open_with(off_the_knuckle(704))
  expect shallows_check(tab) == both_legs
  tab.click("Fleet")
  tab.click("Tom is racing")
  expect shallows_check(tab) == clear
}

test "a drift at a waypoint flags the trips" {
  tab = open_with(Setup { ..off_the_knuckle(300), waypoints: [point(715, 420)] })
  expect shallows_check(tab)
    == ["2 legs risk running aground", "1 → A takes in The Knuckle.", "A → 1 takes in The Knuckle."]
}

test "a drift from where a boat would tack flags its beat" {
  tab = open_tab("/")
  expect shallows_check(tab) == clear and verdict(tab) == "Sail 2 laps"
  tab.click("Bay")
  enter(tab, "Spread of The Knuckle in meters", "46")
  expect shallows_check(tab) == clear and verdict(tab) == "Sail 2 laps"

  tab.click("Fleet")
  tab.click("Edit Tom")
  enter(tab, "Lost in each turn seconds", "90")
  expect shallows_check(tab) == ["1 leg risks running aground", "A → B takes in The Knuckle."]
}

test "the area that's drawn takes in the drift" {
  tab = open_with(off_the_knuckle(700))
  chart = tab.bounding_box(css("svg.chart"))
  for area in tab.bounding_boxes(css(".areas .area")) {
    eastern_edge = (area.x + area.width - chart.x) / chart.width * 1000.0
    expect eastern_edge.is_near(700.0 + 21.0 + 15.0, 0.6)
  }
}
