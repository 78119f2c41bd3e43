import test_tabs { BrowserTab, css, open_tab, wait }
import ../helpers { place_of }

with test_tabs

fn zoom_in_twice(tab: BrowserTab) {
  for _ in 0..2 { tab.click("Zoom in") }
  wait(1s)
}

fn scale(tab: BrowserTab) -> Text {
  (
    tab.bounding_box(css("svg.chart")).width / tab.bounding_box(css(".zoomable-frame")).width
  ).to_fixed(2)
}

// Whether the piece's place on the chart is inside both the chart's frame and the window.
fn is_in_view(tab: BrowserTab, piece: Str, window_height: F64 = 800.0) -> Bool {
  [east, south] = place_of(tab, piece).split(' ').list().filter_map(it => it.to_float())
    else panic("a place has two numbers")
  (chart, frame) = (tab.bounding_box(css("svg.chart")), tab.bounding_box(css(".zoomable-frame")))
  (x, y) = (chart.x + chart.width * east / 1000.0, chart.y + chart.height * south / 700.0)

  // A piece on the chart's edge is on the frame's, to within a pixel.
  frame.x - 1.0 <= x <= frame.x + frame.width + 1.0
    and frame.y - 1.0 <= y <= frame.y + frame.height + 1.0
    and 0.0 <= y <= window_height
}

test "a zoomed chart follows a buoy that the keys move" {
  tab = open_tab("/")
  zoom_in_twice(tab)
  for _ in 0..7 {
    tab.press_in("Buoy B", "shift+up")
    expect is_in_view(tab, "Buoy B") and scale(tab) == "4.00"
  }

  expect place_of(tab, "Buoy B") == "480 25"
}
