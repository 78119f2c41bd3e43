import test_tabs { BrowserTab, css, open_tab, wait }
import ../helpers { place_of }

with test_tabs

fn zoom_in_twice(tab: BrowserTab) {
  for _ in 0..2 { tab.click("Zoom in") }
  wait(1s)
}

fn scale(tab: BrowserTab) -> Text {
  (
    tab.bounding_box(css("svg.chart")).width / tab.bounding_box(css(".zoomable-frame")).width
  ).to_fixed(2)
}

// Whether the piece's place on the chart is inside both the chart's frame and the window.
fn is_in_view(tab: BrowserTab, piece: Str, window_height: F64 = 800.0) -> Bool {
  [east, south] = place_of(tab, piece).split(' ').list().filter_map(it => it.to_float())
    else panic("a place has two numbers")
  (chart, frame) = (tab.bounding_box(css("svg.chart")), tab.bounding_box(css(".zoomable-frame")))
  (x, y) = (chart.x + chart.width * east / 1000.0, chart.y + chart.height * south / 700.0)

  // A piece on the chart's edge is on the frame's, to within a pixel.
  frame.x - 1.0 <= x <= frame.x + frame.width + 1.0
    and frame.y - 1.0 <= y <= frame.y + frame.height + 1.0
    and 0.0 <= y <= window_height
}

test "a zoomed chart follows a buoy that the keys move" {
  tab = open_tab("/")
  zoom_in_twice(tab)
  for _ in 0..7 {
    tab.press_in("Buoy B", "shift+up")
    expect is_in_view(tab, "Buoy B") and scale(tab) == "4.00"
  }

  expect place_of(tab, "Buoy B") == "480 25"
}

test "each kind of piece is in view after every key, whichever way it goes and however low the window" {
  set_time_limit(120s)
  (width, height) = each((1280, 800), (740, 360))
  tab = open_tab("/")
  tab.resize(width, height)
  tab.click("Bay")
  zoom_in_twice(tab)
  for (piece, key) in [
    ("Buoy A", "down"),
    ("Safety boat's station", "left"),
    ("Wind arrow", "right"),
    ("Jetty", "left"),
    ("Waypoint 1", "down"),
    ("Current arrow", "left"),
    ("Shore point 19", "up"),
    ("Middle of Heron Bank", "up"),
    ("Corner 1 of The Knuckle", "right"),
  ] {
    tab.focus(piece)
    for _ in 0..7 {
      tab.press("shift+{key}")
      expect is_in_view(tab, piece, window_height: F64(height))
    }

    expect scale(tab) == "4.00"
  }
}

test "the chart stays still while a piece moves about the middle of the view" {
  tab = open_tab("/")
  tab.click("Zoom in")
  wait(1s)
  before = tab.bounding_box(css("svg.chart"))
  tab.press_in("Safety boat's station", "shift+right")
  expect tab.bounding_box(css("svg.chart")) == before
}

test "Shift+Tab to a buoy that's out of the frame brings it into view" {
  tab = open_tab("/")
  tab.resize(1366, 768)
  zoom_in_twice(tab)
  for _ in 0..4 { tab.press("shift+tab") }
  expect tab.is_focused("Buoy A") and is_in_view(tab, "Buoy A", window_height: 768.0)
  expect tab.bounding_box(css(".masthead")).y == 0.0
  expect scale(tab) == "4.00" and place_of(tab, "Buoy A") == "540 540" and tab.is_disabled("Undo")
}

test "a press on a piece doesn't move the view from under the pointer" {
  tab = open_tab("/")
  tab.click("Zoom in")
  wait(1s)
  before = tab.bounding_box(css("svg.chart"))
  tab.press("tab")
  tab.click("Buoy B")
  expect tab.is_focused("Buoy B") and tab.bounding_box(css("svg.chart")) == before
}

test "whichever piece Tab reaches is in view, both ways, however low the window" {
  set_time_limit(120s)
  (width, height, zooms) = each((1366, 768, 2), (740, 360, 1))
  tab = open_tab("/")
  tab.resize(width, height)
  tab.click("Bay")
  for _ in 0..zooms { tab.click("Zoom in") }
  wait(1s)
  zoomed = scale(tab)

  // The bay has 19 points of its shore, a jetty, and three shoals with four handles each.
  pieces = tab.count(css(".handle"))
  expect pieces == 7 + 19 + 1 + 3 * 4
  for (from, key) in [("Zoomable chart", "tab"), ("Zoom in", "shift+tab")] {
    tab.focus(from)
    for _ in 0..pieces {
      tab.press(key)
      expect is_in_view(tab, css(".handle:focus"), window_height: F64(height))
    }
  }

  expect scale(tab) == zoomed and tab.is_disabled("Undo")
}
