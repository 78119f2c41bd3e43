import test_tabs { BrowserTab, css, open_tab }
import ./helpers { enter }

with test_tabs

const wind_speed = "Wind speed knots"

// What the field reads, the wind that the chart shows, and the verdict.
fn wind(tab: BrowserTab) -> List<Text> {
  [tab.value(wind_speed)] + tab.texts(css(".wind-label, .verdict h2"))
}

const light: List<Text> = ["4", "Wind N, 4 kn", "Sail 1 lap"]
const usual: List<Text> = ["9", "Wind N, 9 kn", "Sail 2 laps"]

test "Ctrl+Z undoes an entry that has been taken, and leaves the focus where it was" {
  (key, focused) = each(("enter", wind_speed), ("tab", "Current toward degrees"))
  tab = open_tab("/")
  for knots in ["4", "9"] {
    tab.type(wind_speed, knots)
    tab.press(key)
  }

  tab.press("ctrl+z")
  expect wind(tab) == light and tab.is_focused(focused)
  tab.press("ctrl+shift+z")
  expect wind(tab) == usual and tab.is_focused(focused)
}

test "undoing back to a strong wind brings back its warning" {
  key = each("enter", "tab")
  tab = open_tab("/")
  for knots in ["20", "9"] {
    tab.type(wind_speed, knots)
    tab.press(key)
  }

  tab.press("ctrl+z")
  expect tab.value(wind_speed) == "20" and tab.is_visible("The wind is over your limit of 15 kn.")
}

test "partway through an entry, Ctrl+Z and Ctrl+Shift+Z touch only the typing" {
  typed = each("7", "12", "4", "lots")
  tab = open_tab("/")
  enter(tab, wind_speed, "4")
  tab.type(wind_speed, typed)
  tab.press("ctrl+z")
  expect wind(tab) == light
  tab.press("ctrl+shift+z")
  expect tab.value(wind_speed) == typed and wind(tab)[1..] == light[1..]
}

test "once the typing is all undone, Ctrl+Z goes on to the changes before it" {
  tab = open_tab("/")
  enter(tab, wind_speed, "4")
  tab.type(wind_speed, "7")
  for _ in 0..2 { tab.press("ctrl+z") }
  expect wind(tab) == usual
  tab.press("ctrl+shift+z")
  expect wind(tab) == light
}

test "an entry that's refused is still typing, until its field is left" {
  tab = open_tab("/")
  enter(tab, wind_speed, "4")
  enter(tab, wind_speed, "99")
  tab.press("ctrl+z")
  expect wind(tab) == light

  tab.type(wind_speed, "99")
  tab.press("tab")
  tab.press("ctrl+z")
  expect wind(tab) == usual
}

test "Enter ends an entry that changes nothing" {
  tab = open_tab("/")
  for _ in 0..2 { enter(tab, wind_speed, "4") }
  tab.press("ctrl+z")
  expect wind(tab) == usual
}

test "in a boat's form, Ctrl+Z touches only the typing" {
  tab = open_tab("/")
  enter(tab, wind_speed, "4")
  tab.click("Fleet")
  tab.click("Edit Dana")
  tab.type("Time limit afloat minutes", "30")
  tab.press("tab")
  for _ in 0..3 { tab.press("ctrl+z") }
  expect tab.value("Time limit afloat minutes") == "60"
  tab.click("Cancel")
  tab.click("Weather")
  expect wind(tab) == light
}
