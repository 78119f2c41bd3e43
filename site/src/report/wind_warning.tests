import test_tabs { BrowserTab, css, open_tab }
import ../helpers { enter, open_saved, open_with, verdict }
import ../rules/boat { Boat }
import ../rules/example { example }
import ../rules/plan { plan }
import ../rules/samples { pointing_boat, there_and_back }
import ../rules/setup { Setup, WindLimit }
import ../rules/weather { Weather }

with test_tabs

const limit_field = "Strongest wind for racing knots"

// The example, as the page saved it before it had a limit on the wind.
const saved_earlier: [u8] = embed "saved_without_wind_limit.json"

fn warnings(tab: BrowserTab) -> List<Text> { tab.texts(css(".verdict .wind-warning")) }

test "a new setup has a wind limit of 15 knots" {
  tab = open_tab("/")
  tab.click("Safety")
  expect tab.value(limit_field) == "15" and warnings(tab).is_empty()
}

test "a setup saved without a wind limit gets 15 knots, and a change to it is saved and can be undone" {
  tab = open_saved(saved_earlier.utf8_lossy())
  expect tab.count(css(".alert")) == 0
  enter(tab, "Wind speed knots", "15")
  expect warnings(tab).is_empty()
  enter(tab, "Wind speed knots", "16")
  expect verdict(tab) == "Sail 2 laps"
  expect warnings(tab) == ["The wind is over your limit of 15 kn."]

  tab.click("Safety")
  enter(tab, limit_field, "16")
  expect warnings(tab).is_empty()
  tab.click("Undo")
  expect warnings(tab) == ["The wind is over your limit of 15 kn."]

  enter(tab, limit_field, "12")
  tab.reload()
  expect warnings(tab) == ["The wind is over your limit of 12 kn."]
}

test "the warning of a strong wind doesn't spoil the click that enters the wind" {
  tab = open_tab("/")
  tab.type("Wind speed knots", "16")
  tab.click("Safety")
  expect warnings(tab).size == 1 and tab.is_visible(limit_field)
}

test "the warning of a strong wind is there whatever the verdict, on screen and on paper" {
  (boat, headline) = each(
    (pointing_boat, "Sail 3 laps"),
    (Boat { ..pointing_boat, limit_minutes: 11 }, "No lap count fits"),
    (Boat { ..pointing_boat, is_racing: false }, "Nobody is racing"),
  )

  weather = Weather { wind_from: 0, wind_knots: 16 }
  tab = open_with(Setup { ..there_and_back, boats: [boat], weather })
  for is_printing in [false, true] {
    tab.set_printing(is_printing)
    expect verdict(tab) == headline
    expect warnings(tab) == ["The wind is over your limit of 15 kn."]
  }
}

test "any wind over any limit gets the warning, and no other does, whatever the current" (
  weather: Weather,
  wind_limit: WindLimit,
) {
  tab = open_with(Setup { ..there_and_back, weather, wind_limit })
  if weather.wind_knots <= wind_limit {
    expect warnings(tab).is_empty()
  } else {
    expect warnings(tab) == ["The wind is over your limit of {wind_limit} kn."]
  }
}

test "the wind limit changes no estimate" (weather: Weather, wind_limit: WindLimit) {
  expect plan(Setup { ..example, weather, wind_limit }) == plan(Setup { ..example, weather })
}
