import test_tabs { css, open_tab }
import ../helpers { drag, enter, flags, open_panel, open_with, place_of, rows }
import ../rules/geometry { point }
import ../rules/samples { there_and_back, with_rock }

with test_tabs

test "new shallows are flagged by name, until they're dragged clear" {
  tab = open_panel("Bay", there_and_back)
  tab.click("Mark shallows")
  enter(tab, "Name of Shallows 1", "Wreck")

  // Its eastern tip is at 485, which just touches the run's sea room.
  expect flags(tab) == ["A → B takes in Wreck.", "B → A takes in Wreck."]

  drag(tab, (420, 242), (120, 142))
  expect flags(tab).is_empty() and place_of(tab, "Corner 2 of Wreck") == "120 95"
  drag(tab, (165, 165), (350, 350))
  expect flags(tab) == ["A → B takes in Wreck."]

  tab.click("Remove Wreck")
  expect tab.count(css(".shoal")) == 0 and flags(tab).is_empty()
}

test "shallows keep their shape at the chart's edge" {
  tab = open_panel("Bay", there_and_back)
  tab.click("Mark shallows")
  for _ in 0..20 { tab.press_in("Middle of Shallows 1", "shift+left") }
  expect place_of(tab, "Corner 1 of Shallows 1") == "0 265"
  expect place_of(tab, "Corner 3 of Shallows 1") == "90 265"
}

test "a wider spread is drawn, and reaches the leg" {
  tab = open_with(with_rock(there_and_back, point(250, 350)))
  expect not tab.is_visible("Middle of The Rock")
  tab.click("Bay")
  expect tab.is_visible("Middle of The Rock") and flags(tab).is_empty()
  enter(tab, "Spread of The Rock in meters", "35")
  expect flags(tab) == ["A → B takes in The Rock."]
  expect tab.attribute(css(".bank"), "d") == "M215,350A35,35 0 0 1 285,350A35,35 0 0 1 215,350Z"
}

test "changing or removing one shoal leaves the others as they were" {
  tab = open_tab("/")
  tab.click("Bay")
  enter(tab, "Spread of The Knuckle in meters", "150")
  tab.press_in("Corner 1 of The Knuckle", "shift+left")
  expect flags(tab) == ["A → B takes in The Knuckle."]
  expect place_of(tab, "Corner 1 of The Knuckle") == "745 420"

  tab.click("Remove The Knuckle")
  expect tab.texts(css(".shoal text")) == ["Heron Bank", "Mussel Bar"]
  for (name, spread, corner) in [("Heron Bank", "28", "160 175"), ("Mussel Bar", "22", "245 625")] {
    expect tab.value("Spread of {name} in meters") == spread
    expect place_of(tab, "Corner 1 of {name}") == corner
  }
}

test "the shore and the jetty can be moved" {
  tab = open_panel("Bay", there_and_back)
  for _ in 0..16 {
    tab.press_in("Shore point 1", "shift+right")
    tab.press_in("Shore point 4", "shift+right")
  }

  expect flags(tab) == ["A → B takes in the shore."]
  tab.press_in("Jetty", "shift+right")
  expect rows(tab, "laying")[0] == "Buoy A The jetty 090° 375 m 090°, 375 m"
}

test "going back to the example asks first" {
  tab = open_panel("Bay", there_and_back)
  tab.click("Back to the example")
  tab.click("Cancel")
  expect tab.texts(css(".limits .who")) == ["Ann"]
  tab.click("Back to the example")
  tab.click("Replace")
  expect tab.texts(css(".limits .who")) == ["Dana", "Marcus", "Priya", "Tom"]
}
