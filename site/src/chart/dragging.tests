import test_tabs { css }
import ../helpers { drag, enter, hold, open_panel, open_with, place_of, slide, verdict }
import ../rules/bay { Bay, Shoal }
import ../rules/geometry { point }
import ../rules/samples { there_and_back, with_rock, with_west_coast }
import ../rules/setup { Setup }
import ../state { storage_key }

with test_tabs

test "a buoy follows a drag without jumping, and is still there after a reload" {
  tab = open_with(there_and_back)
  drag(tab, (505, 155), (605, 205))
  expect place_of(tab, "Buoy B") == "600 200"
  tab.reload()
  expect place_of(tab, "Buoy B") == "600 200" and place_of(tab, "Buoy A") == "500 550"
}

test "a whole drag is one step to undo, and a bare click is none" {
  tab = open_with(there_and_back)
  tab.click("Buoy B")
  expect tab.is_disabled("Undo")
  hold(tab, (500, 150), (600, 200))
  tab.point_at(css("svg.chart"), 700.0, 250.0)
  tab.pointer_up()
  tab.press("ctrl+z")
  expect place_of(tab, "Buoy B") == "500 150" and tab.is_disabled("Undo")
  tab.click("Redo")
  expect place_of(tab, "Buoy B") == "700 250"
}

test "Escape puts a held buoy back" {
  tab = open_with(there_and_back)
  hold(tab, (500, 150), (600, 200))
  expect place_of(tab, "Buoy B") == "600 200"
  tab.press("escape")
  tab.point_at(css("svg.chart"), 700.0, 250.0)
  tab.pointer_up()
  expect place_of(tab, "Buoy B") == "500 150" and tab.is_disabled("Undo")
}

test "a buoy stops at the chart's edge" {
  tab = open_with(there_and_back)
  drag(tab, (500, 150), (1100, 150))
  expect place_of(tab, "Buoy B") == "1000 150"
}

test "one finger drags a buoy" {
  tab = open_with(there_and_back)
  slide(tab, (500, 150), (500, 250))
  expect place_of(tab, "Buoy B") == "500 250"
}

test "a finger does to each kind of piece just what a mouse does, whichever way it goes" {
  set_time_limit(120s)
  bar = Shoal { id: 0, name: "The Bar", corners: [point(700, 500), point(860, 500)], reach: 20 }
  coastal = with_west_coast(there_and_back, 200)
  tab = open_panel("Bay", Setup { ..coastal, bay: Bay { ..coastal.bay, shoals: [bar] } })
  for (from, to) in [
    ((500, 550), (500, 450)),  // A buoy
    ((600, 350), (600, 450)),  // The safety boat
    ((905, 20), (805, 92)),    // The wind
    ((905, 65), (985, 92)),    // The current
    ((100, 550), (180, 560)),  // The jetty
    ((200, 200), (120, 220)),  // A shore point
    ((780, 500), (720, 420)),  // A shoal
    ((860, 500), (900, 580)),  // A shoal's corner
  ] {
    drag(tab, from, to)
    by_mouse = tab.stored(:local, storage_key)
    tab.click("Undo")
    slide(tab, from, to)
    expect tab.stored(:local, storage_key) == by_mouse
    tab.click("Undo")
  }
}

test "a finger on open water still scrolls the page, since the chart can fill a phone" {
  tab = open_with(there_and_back)
  tab.resize(740, 360)
  top = tab.bounding_box(css("svg.chart")).y
  slide(tab, (200, 300), (200, 100))
  expect tab.bounding_box(css("svg.chart")).y < top - 50.0
}

test "a second finger doesn't disturb a drag" {
  tab = open_with(there_and_back)
  chart = css("svg.chart")
  tab.finger_down(chart, 500.0, 150.0)
  tab.finger_down(chart, 500.0, 550.0, finger: 2)
  tab.finger_move(chart, 300.0, 500.0, finger: 2)
  tab.finger_up(finger: 2)
  tab.finger_move(chart, 600.0, 200.0)
  tab.finger_up()
  expect place_of(tab, "Buoy B") == "600 200" and place_of(tab, "Buoy A") == "500 550"
}

test "a wind that's typed counts once a finger drags a buoy" {
  tab = open_with(there_and_back)
  tab.type("Wind speed knots", "4")
  slide(tab, (500, 150), (500, 190))
  expect tab.value("Wind speed knots") == "4" and place_of(tab, "Buoy B") == "500 190"
  expect verdict(tab) == "Sail 2 laps"
}

test "whatever is typed counts without Enter, whichever piece a finger then drags" {
  set_time_limit(120s)
  tab = open_with(with_rock(there_and_back, point(200, 350)))
  for (panel, field, text, from, to) in [
    ("Weather", "Wind from degrees", "90", (500, 550), (500, 600)),
    ("Weather", "Wind speed knots", "4", (905, 20), (805, 92)),
    ("Weather", "Current speed knots", "1", (905, 65), (985, 92)),
    ("Safety", "Margin on estimates percent", "90", (600, 350), (600, 400)),
    ("Bay", "Spread of The Rock in meters", "150", (100, 550), (100, 600)),
  ] {
    tab.click(panel)
    enter(tab, field, text)
    drag(tab, from, to)
    with_enter = tab.texts(css(".summary, .sheets"))
    for _ in 0..2 { tab.click("Undo") }

    tab.type(field, text)
    slide(tab, from, to)
    expect tab.texts(css(".summary, .sheets")) == with_enter
    for _ in 0..2 { tab.click("Undo") }
  }
}

test "a drag is still measured in meters when the chart is zoomed in" {
  tab = open_with(there_and_back)
  tab.click("Zoom in")
  test_tabs.wait(1s)
  tab.press_in("Buoy B", "shift+down")
  tab.press_in("Buoy B", "shift+down")
  drag(tab, (500, 200), (600, 300))
  expect place_of(tab, "Buoy B") == "600 300"
}

test "the arrow keys move a buoy" {
  tab = open_with(there_and_back)
  tab.press_in("Buoy B", "left")
  tab.press_in("Buoy B", "shift+up")
  expect place_of(tab, "Buoy B") == "495 125"
}
