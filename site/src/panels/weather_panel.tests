import test_tabs { css, open_tab }
import ../helpers { drag, enter, open_panel, open_with, verdict, verdict_and_reason }
import ../rules/example { Model }
import ../rules/geometry { point }
import ../rules/samples { there_and_back }
import ../rules/setup { Buoy, Setup }

with test_tabs

test "a wind across the course takes the zigzag away" {
  tab = open_with(there_and_back)
  expect tab.attribute(css(".tracks polyline"), "points")
    == "500,550 450,500 550,400 450,300 550,200 500,150"

  // Each leg is now 400 m at 4 knots, which takes 205 s with its buoy.
  enter(tab, "Wind from degrees", "090")
  expect tab.count(css(".tracks polyline")) == 0
  expect verdict(tab) == "Sail 6 laps"
  expect tab.texts(css(".wind-label")) == ["Wind E, 10 kn"]
}

test "a lighter wind leaves time for fewer laps, and a calm for none" {
  tab = open_with(there_and_back)
  enter(tab, "Wind speed knots", "4")
  expect verdict(tab) == "Sail 2 laps"
  enter(tab, "Wind speed knots", "0")
  expect verdict(tab) == "No lap count fits"
  expect tab.is_visible("The boats have no wind to sail by.")
}

test "in a calm, nobody can sail back against even a slight current" {
  buoys = [Buoy { id: 0, at: point(500, 450) }, Buoy { id: 1, at: point(500, 300) }]
  tab = open_with(Setup { ..there_and_back, buoys, boats: [Model.martin_16.boat(0, "Priya", 60)] })
  enter(tab, "Wind speed knots", "0")
  enter(tab, "Current speed knots", "0.3")
  expect verdict_and_reason(tab)
    == "No lap count fits Priya can't sail B → A in this wind and current."
}

test "the page says what wind the boats feel in a current" {
  tab = open_with(there_and_back)
  enter(tab, "Current toward degrees", "270")
  enter(tab, "Current speed knots", "1.5")
  expect tab.has_text(css(".breeze"), "feel 10.1 kn from 351°")
}

test "the note on the wind that's felt says only as much as the current calls for" {
  tab = open_tab("/")
  expect tab.texts(css(".breeze")) == [
    "On the moving water, the boats feel 9.0 kn from 352°. "
      + "Their headings keep clear of both that and 350°.",
  ]

  // The warning of a strong wind goes by the 15 knots that were entered.
  enter(tab, "Wind speed knots", "15")
  enter(tab, "Current toward degrees", "350")
  enter(tab, "Current speed knots", "2")
  expect tab.texts(css(".breeze")) == ["On the moving water, the boats feel 17.0 kn from 350°."]
  expect tab.count(css(".wind-warning")) == 0

  enter(tab, "Current speed knots", "0")
  expect tab.texts(css(".breeze")) == ["You can also turn the arrows on the chart's compass."]
}

test "360 is north, and an entry that's out of range changes nothing" {
  tab = open_with(there_and_back)
  enter(tab, "Wind from degrees", "360")
  enter(tab, "Wind from degrees", "361")
  enter(tab, "Wind speed knots", "-3")
  enter(tab, "Current speed knots", "fast")
  expect tab.texts(css(".wind-label")) == ["Wind N, 10 kn"] and tab.is_disabled("Undo")
}

test "an entry that's refused is named by its label and its unit" {
  (panel, field) = each(
    ("Weather", "Wind from degrees"),
    ("Weather", "Wind speed knots"),
    ("Weather", "Current speed knots"),
    ("Safety", "Margin on estimates percent"),
  )

  tab = open_panel(panel, there_and_back)
  tab.type(field, "0.25")
  tab.press("tab")
  expect tab.screen().contains("\n{field}: ")
}

test "a wind or a current that's refused changes nothing, and the notice says what's allowed" {
  (field, text, allowed) = each(
    ("Wind speed knots", "7.5", "Enter a whole number from 0 to 40."),
    ("Wind speed knots", "41", "Enter a whole number from 0 to 40."),
    ("Current speed knots", "0.25", "Enter a number from 0 to 6 in tenths."),
  )

  tab = open_tab("/")
  enter(tab, field, text)
  expect tab.has_text(css("#notices"), "{field}: {allowed}") and tab.is_disabled("Undo")
}

test "the rose's arrows turn by dragging and by the keys" {
  tab = open_with(there_and_back)
  drag(tab, (905, 20), (700, 92))
  expect tab.value("Wind from degrees") == "270"
  tab.press_in("Wind arrow", "right")
  tab.press_in("Current arrow", "shift+left")
  expect tab.value("Wind from degrees") == "275" and tab.value("Current toward degrees") == "335"
}

test "the current's arrow is dragged to where the water goes" {
  tab = open_with(there_and_back)
  drag(tab, (905, 65), (980, 92))
  expect tab.value("Current toward degrees") == "90"
}
