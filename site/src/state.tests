import test_tabs { css, open_tab }
import ./helpers { open_saved, open_with, place_of }
import ./rules/samples { there_and_back }

with test_tabs

test "the page says so when what was saved can't be read" {
  tab = open_saved(`{"buoys": []}`)
  expect tab.is_visible("Your saved setup couldn't be read, so this is the example.")
  expect tab.count(css(".buoy")) == 3
}

test "another tab sees a change, and can't undo over it" {
  tab = open_with(there_and_back)
  other = open_tab("/")
  tab.press_in("Buoy A", "left")
  other.press_in("Buoy B", "right")
  expect place_of(tab, "Buoy B") == "505 150" and place_of(other, "Buoy A") == "495 550"
  expect tab.is_disabled("Undo") and other.is_enabled("Undo")
}

test "the page goes on working when nothing can be saved" {
  tab = open_with(there_and_back)
  tab.set_storage_full(true)
  tab.press_in("Buoy B", "left")
  tab.press_in("Buoy B", "left")
  expect place_of(tab, "Buoy B") == "490 150"
}
