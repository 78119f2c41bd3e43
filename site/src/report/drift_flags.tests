// The flags that the page raises when a current could carry a turning boat onto the shallows.
import test_tabs { BrowserTab, css, open_tab }
import ../helpers { enter, flags, open_panel, open_with, verdict }
import ../rules/example { example }
import ../rules/geometry { point }
import ../rules/setup { Buoy, Setup }
import ../rules/weather { Weather }

with test_tabs

// The example, with two buoys to the west of The Knuckle and a current that runs toward it. In one
// turn Tom drifts 21 m, and nobody else more than 12.
fn off_the_knuckle(east: Int) -> Setup {
  Setup {
    ..example,
    weather: Weather { wind_from: 0, wind_knots: 12, current_toward: 90, current_knots: 2.0 },
    buoys: [Buoy { id: 0, at: point(450, 420) }, Buoy { id: 1, at: point(east, 420) }],
  }
}

fn shallows_check(tab: BrowserTab) -> List<Text> { tab.texts(css(".check-shallows :is(h3, p)")) }

const clear: List<Text> = ["Clear of the shallows", "No leg's sailing area touches any."]

const both_legs: List<Text> = [
  "2 legs risk running aground",
  "A → B takes in The Knuckle.",
  "B → A takes in The Knuckle.",
]

test "a drift onto the shallows at a buoy flags both its legs, and changes no figure" {
  tab = open_with(off_the_knuckle(722))
  expect shallows_check(tab) == both_legs
  expect verdict(tab) == "Sail 4 laps"
  expect tab.has_text(css(".check-cover p"), "Dana may be 323 m off")
}

test "a buoy near the shallows raises no flag with no current, or with one that runs away from them" {
  setup = off_the_knuckle(722)
  slack = Setup { ..setup, weather: Weather { ..setup.weather, current_knots: 0.0 } }
  ebb = Setup { ..setup, weather: Weather { ..setup.weather, current_toward: 270 }, waypoints: [] }
  expect shallows_check(open_with(each(slack, ebb))) == clear
}

test "each racing boat drifts for its own turning time" {
  expect shallows_check(open_with(off_the_knuckle(700))) == clear
  tab = open_with(off_the_knuckle(704))
  expect shallows_check(tab) == both_legs
  tab.click("Fleet")
  tab.click("Tom is racing")
  expect shallows_check(tab) == clear
}

test "a drift at a waypoint flags the trips" {
  tab = open_with(Setup { ..off_the_knuckle(300), waypoints: [point(715, 420)] })
  expect shallows_check(tab)
    == ["2 legs risk running aground", "1 → A takes in The Knuckle.", "A → 1 takes in The Knuckle."]
}

test "a drift from where a boat would tack flags its beat" {
  tab = open_tab("/")
  expect shallows_check(tab) == clear and verdict(tab) == "Sail 2 laps"
  tab.click("Bay")
  enter(tab, "Spread of The Knuckle in meters", "46")
  expect shallows_check(tab) == clear and verdict(tab) == "Sail 2 laps"

  tab.click("Fleet")
  tab.click("Edit Tom")
  enter(tab, "Lost in each turn seconds", "90")
  expect shallows_check(tab) == ["1 leg risks running aground", "A → B takes in The Knuckle."]
}

// The example with no route, and two buoys near the chart's southern edge, which is at 700. The
// current runs toward it, and in one turn Tom drifts 10 m.
fn near_the_edge(south: Int) -> Setup {
  Setup {
    ..example,
    weather: Weather { wind_from: 0, wind_knots: 12, current_toward: 180, current_knots: 1.0 },
    buoys: [Buoy { id: 0, at: point(500, south) }, Buoy { id: 1, at: point(700, south) }],
    waypoints: [],
  }
}

test "a drift off the chart flags both legs, and one that just reaches its edge flags neither" {
  expect shallows_check(open_with(near_the_edge(690))) == clear
  tab = open_panel("Fleet", near_the_edge(691))
  expect flags(tab)
    == ["A → B takes in water off the chart.", "B → A takes in water off the chart."]
  tab.click("Tom is racing")
  expect shallows_check(tab) == clear
}

test "the sailing area that's drawn takes in the drift" {
  tab = open_with(off_the_knuckle(700))
  chart = tab.bounding_box(css("svg.chart"))
  for area in tab.bounding_boxes(css(".areas .area")) {
    eastern_edge = (area.x + area.width - chart.x) / chart.width * 1000.0
    expect eastern_edge.is_near(700.0 + 21.0 + 15.0, 0.6)
  }
}
