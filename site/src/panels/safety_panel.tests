import test_tabs { css }
import ../helpers { drag, enter, open_panel, open_with, place_of, verdict }
import ../rules/bay { Bay, Place, Shoal }
import ../rules/example { example }
import ../rules/geometry { point }
import ../rules/samples { there_and_back, with_a_beat_home, with_rock }
import ../rules/setup { Setup }

with test_tabs

test "the wait and the margin count toward the limit" {
  tab = open_panel("Safety", there_and_back)
  enter(tab, "Margin on estimates percent", "0")
  expect verdict(tab) == "Sail 4 laps"
  enter(tab, "Afloat outside the race minutes", "50")
  expect verdict(tab) == "No lap count fits"
  expect tab.texts(css(".sheet-times .over")) == ["1:02:19"]
}

test "with a route, the hints say that the minutes outside the race are the tow and the start" {
  (setup, has_route) = each((there_and_back, false), (with_a_beat_home, true))
  tab = open_panel("Safety", setup)
  expect tab.has_text(css(".panel"), "cover just the tow and the start") == has_route
  expect tab.has_text(css(".panel"), "Sailing out, waiting and sailing home") != has_route
  expect tab.has_text(css(".sheet-times"), "20%, and 10 min for the tow and the start.")
    == has_route
  expect tab.has_text(css(".sheet-times"), "20% and 10 min outside the race.") != has_route
}

test "the page warns when a boat may be out of the safety boat's range" {
  tab = open_with(there_and_back)
  drag(tab, (600, 350), (700, 350))
  expect tab.texts(css(".check-cover"))
    == ["Within the safety boat's 400 m Ann may be 400 m off, reached in 1:18 at best."]

  tab.click("Safety")
  enter(tab, "Safety boat's range meters", "399")
  enter(tab, "Safety boat's speed knots", "20")
  expect tab.texts(css(".check-cover"))
    == ["Beyond the safety boat's 399 m Ann may be 400 m off, reached in 0:39 at best."]
  expect tab.attribute(css(".cover"), "r") == "399"
  expect tab.attribute(css(".tether.stretched line"), "x2") == "300"

  tab.click("Find the best station")
  expect place_of(tab, "Safety boat's station") == "500 350"
  expect tab.texts(css(".tether text")) == ["200 m"]
}

test "the page says when the safety boat is on the shallows" {
  tab = open_with(with_rock(there_and_back, point(600, 350)))
  expect tab.texts(css(".check-cover h3")) == ["The safety boat is aground"]
}

test "with shallows all over the chart, no station is found and the safety boat stays put" {
  corners: List<Place> = [point(0, 0), point(1000, 0), point(1000, 700), point(0, 700)]
  shoals = example.bay.shoals + [Shoal { id: 3, name: "Flats", corners, reach: 5 }]
  tab = open_panel("Safety", Setup { ..example, bay: Bay { ..example.bay, shoals } })
  expect tab.texts(css(".check-shallows h3")) == ["5 legs risk running aground"]
  expect tab.texts(css(".check-cover")) == ["The safety boat is aground Drag it into deep water."]

  tab.click("Find the best station")
  expect tab.has_text(css(".toast"), "There's no deep water for the safety boat.")
  expect place_of(tab, "Safety boat's station") == "400 400" and tab.is_disabled("Undo")
}
