import test_tabs { css, open_tab }
import ../helpers { drag, hold, open_with, place_of, slide }
import ../rules/samples { there_and_back }

with test_tabs

test "a buoy follows a drag without jumping, and is still there after a reload" {
  tab = open_with(there_and_back)
  drag(tab, (505, 155), (605, 205))
  expect place_of(tab, "Buoy B") == "600 200"
  tab.reload()
  expect place_of(tab, "Buoy B") == "600 200" and place_of(tab, "Buoy A") == "500 550"
}

test "a whole drag is one step to undo, and a bare click is none" {
  tab = open_with(there_and_back)
  tab.click("Buoy B")
  expect tab.is_disabled("Undo")
  hold(tab, (500, 150), (600, 200))
  tab.point_at(css("svg.chart"), 700.0, 250.0)
  tab.pointer_up()
  tab.press("ctrl+z")
  expect place_of(tab, "Buoy B") == "500 150" and tab.is_disabled("Undo")
  tab.click("Redo")
  expect place_of(tab, "Buoy B") == "700 250"
}

test "Escape puts a held buoy back" {
  tab = open_with(there_and_back)
  hold(tab, (500, 150), (600, 200))
  expect place_of(tab, "Buoy B") == "600 200"
  tab.press("escape")
  tab.point_at(css("svg.chart"), 700.0, 250.0)
  tab.pointer_up()
  expect place_of(tab, "Buoy B") == "500 150" and tab.is_disabled("Undo")
}

test "a buoy stops at the chart's edge" {
  tab = open_with(there_and_back)
  drag(tab, (500, 150), (1100, 150))
  expect place_of(tab, "Buoy B") == "1000 150"
}

test "one finger drags a buoy" {
  tab = open_with(there_and_back)
  slide(tab, (500, 150), (500, 250))
  expect place_of(tab, "Buoy B") == "500 250"
}

test "a second finger doesn't disturb a drag" {
  tab = open_with(there_and_back)
  chart = css("svg.chart")
  tab.finger_down(chart, 500.0, 150.0)
  tab.finger_down(chart, 500.0, 550.0, finger: 2)
  tab.finger_move(chart, 300.0, 500.0, finger: 2)
  tab.finger_up(finger: 2)
  tab.finger_move(chart, 600.0, 200.0)
  tab.finger_up()
  expect place_of(tab, "Buoy B") == "600 200" and place_of(tab, "Buoy A") == "500 550"
}

test "a drag is still measured in meters when the chart is zoomed in" {
  tab = open_with(there_and_back)
  tab.click("Zoom in")
  test_tabs.wait(1s)
  tab.press_in("Buoy B", "shift+down")
  tab.press_in("Buoy B", "shift+down")
  drag(tab, (500, 200), (600, 300))
  expect place_of(tab, "Buoy B") == "600 300"
}

test "the arrow keys move a buoy" {
  tab = open_with(there_and_back)
  tab.press_in("Buoy B", "left")
  tab.press_in("Buoy B", "shift+up")
  expect place_of(tab, "Buoy B") == "495 125"
}

test "another tab sees a change, and can't undo over it" {
  tab = open_with(there_and_back)
  other = open_tab("/")
  tab.press_in("Buoy A", "left")
  other.press_in("Buoy B", "right")
  expect place_of(tab, "Buoy B") == "505 150" and place_of(other, "Buoy A") == "495 550"
  expect tab.is_disabled("Undo") and other.is_enabled("Undo")
}

test "the page goes on working when nothing can be saved" {
  tab = open_with(there_and_back)
  tab.set_storage_full(true)
  tab.press_in("Buoy B", "left")
  tab.press_in("Buoy B", "left")
  expect place_of(tab, "Buoy B") == "490 150"
}
