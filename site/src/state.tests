import test_tabs { css, open_tab }
import ./helpers { enter, open_saved, open_with, place_of, verdict }
import ./rules/samples { there_and_back }

with test_tabs

test "the page says so when what was saved can't be read" {
  tab = open_saved(`{"buoys": []}`)
  expect tab.is_visible("Your saved setup couldn't be read, so this is the example.")
  expect tab.count(css(".buoy")) == 3
}

test "another tab sees a change, and can't undo over it" {
  tab = open_with(there_and_back)
  other = open_tab("/")
  tab.press_in("Buoy A", "left")
  other.press_in("Buoy B", "right")
  expect place_of(tab, "Buoy B") == "505 150" and place_of(other, "Buoy A") == "495 550"
  expect tab.is_disabled("Undo") and other.is_enabled("Undo")
}

test "the page goes on working when nothing can be saved" {
  tab = open_with(there_and_back)
  tab.set_storage_full(true)
  tab.press_in("Buoy B", "left")
  tab.press_in("Buoy B", "left")
  expect place_of(tab, "Buoy B") == "490 150"
}

test "Undo keeps the last 200 changes, and each press of an arrow key is one" {
  set_time_limit(240s)
  tab = open_tab("/")
  for _ in 0..201 { tab.press_in("Wind arrow", "right") }
  expect tab.value("Wind from degrees") == "275"
  for _ in 0..200 { tab.click("Undo") }
  expect tab.value("Wind from degrees") == "355" and tab.is_disabled("Undo")
}

test "going back to the example can be undone, but not after a reload" {
  tab = open_tab("/")
  enter(tab, "Wind speed knots", "4")
  expect verdict(tab) == "Sail 1 lap"
  for button in ["Bay", "Back to the example", "Replace"] { tab.click(button) }
  expect verdict(tab) == "Sail 2 laps"
  tab.click("Undo")
  expect verdict(tab) == "Sail 1 lap"

  tab.click("Redo")
  tab.reload()
  expect verdict(tab) == "Sail 2 laps" and tab.is_disabled("Undo")
}
