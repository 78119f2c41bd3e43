import json
import random
import test_tabs { BrowserTab, css, open_tab }
import ./helpers { enter, verdict }
import ./rules/example { example }
import ./rules/setup { Setup }
import ./state { storage_key }

with test_tabs

const wind_speed = "Wind speed knots"

// What the field reads, the wind that the chart shows, and the verdict.
fn wind(tab: BrowserTab) -> List<Text> {
  [tab.value(wind_speed)] + tab.texts(css(".wind-label")) + [verdict(tab)]
}

const light: List<Text> = ["4", "Wind N, 4 kn", "Sail 1 lap"]
const usual: List<Text> = ["9", "Wind N, 9 kn", "Sail 2 laps"]

test "Ctrl+Z undoes an entry that has been taken, and leaves the focus where it was" {
  (key, focused) = each(("enter", wind_speed), ("tab", "Current toward degrees"))
  tab = open_tab("/")
  for knots in ["4", "9"] {
    tab.type(wind_speed, knots)
    tab.press(key)
  }

  tab.press("ctrl+z")
  expect wind(tab) == light and tab.is_focused(focused)
  tab.press("ctrl+shift+z")
  expect wind(tab) == usual and tab.is_focused(focused)
}

test "undoing back to a strong wind brings back its warning" {
  key = each("enter", "tab")
  tab = open_tab("/")
  for knots in ["20", "9"] {
    tab.type(wind_speed, knots)
    tab.press(key)
  }

  tab.press("ctrl+z")
  expect tab.value(wind_speed) == "20" and tab.is_visible("The wind is over your limit of 15 kn.")
}

test "partway through an entry, Ctrl+Z and Ctrl+Shift+Z touch only the typing" {
  typed = each("7", "12", "4", "lots")
  tab = open_tab("/")
  enter(tab, wind_speed, "4")
  tab.type(wind_speed, typed)
  tab.press("ctrl+z")
  expect wind(tab) == light
  tab.press("ctrl+shift+z")
  expect tab.value(wind_speed) == typed and wind(tab)[1..] == light[1..]
}

test "once the typing is all undone, Ctrl+Z goes on to the changes before it" {
  tab = open_tab("/")
  enter(tab, wind_speed, "4")
  tab.type(wind_speed, "7")
  for _ in 0..2 { tab.press("ctrl+z") }
  expect wind(tab) == usual
  tab.press("ctrl+shift+z")
  expect wind(tab) == light
}

test "an entry that's refused is still typing, until it's put right or its field is left" {
  tab = open_tab("/")
  enter(tab, wind_speed, "4")
  for refused in ["99", ""] {
    enter(tab, wind_speed, refused)
    expect tab.count(css("input:invalid")) == 1
    tab.press("ctrl+z")
    expect wind(tab) == light and tab.count(css("input:invalid")) == 0
  }

  for knots in ["99", "", "9"] { enter(tab, wind_speed, knots) }
  tab.press("ctrl+z")
  expect wind(tab) == light

  tab.type(wind_speed, "99")
  tab.press("tab")
  tab.press("ctrl+z")
  expect wind(tab) == usual
}

test "a key that edits nothing begins no entry" {
  tab = open_tab("/")
  enter(tab, wind_speed, "4")
  for key in ["home", "backspace", "ctrl+z"] { tab.press(key) }
  expect wind(tab) == usual
}

test "Enter ends an entry that changes nothing" {
  tab = open_tab("/")
  for _ in 0..2 { enter(tab, wind_speed, "4") }
  tab.press("ctrl+z")
  expect wind(tab) == usual
}

test "in a boat's form, Ctrl+Z touches only the typing" {
  tab = open_tab("/")
  enter(tab, wind_speed, "4")
  tab.click("Fleet")
  tab.click("Edit Dana")
  tab.type("Time limit afloat minutes", "30")
  tab.press("tab")
  for _ in 0..3 { tab.press("ctrl+z") }
  expect tab.value("Time limit afloat minutes") == "60"
  tab.click("Cancel")
  tab.click("Weather")
  expect wind(tab) == light
}

// Each field of a panel, with the value for it that the figures use.
fn fields_in(tab: BrowserTab, panel: Str) -> List<(Text, Text)> {
  setup = tab.stored(:local, storage_key).map(text => json.decode<Setup>(text)) else example
  match panel {
    "Weather" => [
      ("Wind from degrees", "{setup.weather.wind_from}"),
      ("Wind speed knots", "{setup.weather.wind_knots}"),
      ("Current toward degrees", "{setup.weather.current_toward}"),
      ("Current speed knots", "{setup.weather.current_knots}"),
    ]
    "Safety" => [
      ("Afloat outside the race minutes", "{setup.allowance.waiting_minutes}"),
      ("Margin on estimates percent", "{setup.allowance.margin_percent}"),
      ("Safety boat's range meters", "{setup.safety_boat.range}"),
      ("Safety boat's speed knots", "{setup.safety_boat.knots}"),
      ("Strongest wind for racing knots", "{setup.wind_limit}"),
    ]
    else => setup.bay.shoals.flat_map(shoal => [
      ("Name of {shoal.name}", Text(shoal.name)),
      ("Spread of {shoal.name} in meters", "{shoal.reach}"),
    ])
  }
}

// A text that the field takes, and that changes its value.
fn new_text(field: Str, value: Str, step: Int) -> Text {
  if field.starts_with("Name") { return "Bank {step}" }
  if field.starts_with("Current speed") {
    return if value == "0.4" { "0.7" } else { "0.4" }
  }

  "{(value.to_int() else panic("{field} has a number")) + 1}"
}

test "whatever is typed, undone and redone, each field shows the value that the figures use" {
  set_time_limit(120s)
  panel = each("Weather", "Safety", "Bay")
  tab = open_tab("/")
  tab.click(panel)

  // What the Undo and Redo buttons would go through.
  var versions: List<List<(Text, Text)>> = [fields_in(tab, panel)], now = 0
  var rng = random.new(26)
  for step in 0..30 {
    (field, value) = versions[now][rng.below(versions[now].size)]
    match rng.below(6) {
      0 | 1 => {
        tab.type(field, new_text(field, value, step))
        tab.press(["enter", "tab"][rng.below(2)])
        expect fields_in(tab, panel) != versions[now]
        now += 1
        versions.truncate(now)
        versions.push(fields_in(tab, panel))
      }
      2 => {
        tab.type(field, ["6", "999", value][rng.below(3)])
        tab.press("ctrl+z")
        tab.press(["enter", "tab"][rng.below(2)])
      }
      3 | 4 => {
        tab.press_in(field, "ctrl+z")
        now = max(now - 1, 0)
      }
      else => {
        tab.press_in(field, "ctrl+shift+z")
        now = min(now + 1, versions.size - 1)
      }
    }

    // This is the browser's own key for redoing some typing.
    tab.press("ctrl+y")
    expect fields_in(tab, panel) == versions[now]
    for (label, in_use) in versions[now] { expect tab.value(label) == in_use }
  }
}
