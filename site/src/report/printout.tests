// The printed page is what goes afloat, so it has to keep all that the rules are about.
import test_tabs { BoundingBox, BrowserTab, css, open_tab, wait }
import ../helpers { flags, open_with, rows, verdict_and_reason }
import ../rules/bay { Place }
import ../rules/boat { Boat }
import ../rules/geometry { point }
import ../rules/samples { plain_boat, pointing_boat, there_and_back, with_rock, with_west_coast }
import ../rules/setup { Setup }

with test_tabs

// A4 and Letter are both about this many pixels wide, inside their margins.
const paper_width = 718

const hazardous = with_rock(with_west_coast(there_and_back, 265), point(500, 500))

fn print(tab: BrowserTab) {
  tab.resize(paper_width, 1000)
  tab.set_printing(true)
  wait(1s)
}

fn holds(outer: BoundingBox, inner: BoundingBox) -> Bool {
  outer.x <= inner.x
    and inner.x + inner.width <= outer.x + outer.width
    and outer.y <= inner.y
    and inner.y + inner.height <= outer.y + outer.height
}

// The boxes on the page cut off whatever spills out of them.
fn is_all_inside(tab: BrowserTab, box: Str, parts: Str) -> Bool {
  frame = tab.bounding_box(css(box))
  tab.bounding_boxes(css(parts)).all(part => holds(frame, part))
}

test "the printout keeps the lap count, the times, the bearings and the headings" {
  tab = open_with(there_and_back)
  expect tab.is_visible("Play the race") and tab.is_visible("Weather")
  print(tab)
  expect not tab.is_visible("Play the race") and not tab.is_visible("Weather")

  expect verdict_and_reason(tab) == "Sail 3 laps One more would keep Ann out too long."
  expect tab.texts(css(".limits li")) == ["Ann 55 of 60 min"]
  expect tab.texts(css(".sheet tbody tr")) == [
    "Ann Test 12:19 36:57 54:21 1:00:00 300 m 0:59",
    "Buoy A The jetty 090° 400 m 090°, 400 m",
    "Buoy B Buoy A 000° 400 m 045°, 566 m",
    "A → B 4 tacks 400 m 315° and 045° 45° 6:57",
    "B → A Straight 400 m 180° 180° 5:22",
  ]

  // The menu of sailors isn't printed, so this is what says whose headings they are.
  expect tab.is_visible("Ann can sail no closer to the wind than 45°.")
  expect tab.has_text(css(".sheet-laying"), "set for 10 kn of wind from 000° and no current.")
}

test "the time to reach a sailor is given as a best case, on screen and on paper" {
  tab = open_tab("/")
  note =
    "“Reached in” is a straight line at the safety boat's full speed, with nothing allowed for "
      + "land, shallows, current or getting going."
  for is_printing in [false, true] {
    tab.set_printing(is_printing)
    expect tab.texts(css(".check-cover p")) == ["Tom may be 349 m off, reached in 0:57 at best."]
    expect tab.has_text(css(".sheet-times .hint"), note)
  }
}

test "the printout has the times of a 26th sailor" {
  boats = List.filled_by(26, id => Boat { ..pointing_boat, id, sailor: "Sailor {id + 1}" })
  tab = open_with(Setup { ..there_and_back, boats })
  print(tab)
  expect rows(tab, "times").last() == "Sailor 26 Test 12:19 36:57 54:21 1:00:00 300 m 0:59"
}

test "the printout says so when no lap count fits" {
  tab = open_with(Setup { ..there_and_back, boats: [Boat { ..pointing_boat, limit_minutes: 24 }] })
  print(tab)
  expect verdict_and_reason(tab) == "No lap count fits Even one lap would keep Ann out too long."
  expect tab.texts(css(".limits .over")) == ["Ann 25 of 24 min"]
}

test "the printout keeps each flag, in words, in the table and on the chart" {
  tab = open_with(hazardous)
  print(tab)
  expect tab.texts(css(".check-shallows h3")) == ["2 legs risk running aground"]
  expect flags(tab) == ["A → B takes in The Rock and the shore.", "B → A takes in The Rock."]
  expect tab.texts(css(".sheet-legs td:has(.badge)")) == ["A → B Shallows", "B → A Shallows"]
  expect tab.bounding_boxes(css(".area.flagged")).size == 2
  expect tab.is_visible(css(".shoal.flagged .bank")) and tab.is_visible(css(".foreshore"))
  expect tab.is_visible("Leg takes in shallows")
}

test "on paper, the verdict, the checks and the flags aren't cut off at the edge or by their boxes" {
  tab = open_with(hazardous)
  print(tab)
  expect not tab.overflows_horizontally(css("html, .summary, .sheet, .sheet :has(> table)"))
  expect is_all_inside(tab, ".summary", ".verdict h2, .limits li, .checks h3, .checks p")
  expect is_all_inside(tab, ".sheet-legs", ".sheet-legs .badge")
}

test "on paper, the table of trips and the legs of the longest route aren't cut off" {
  waypoints: List<Place> = [point(100, 550), point(200, 600), point(300, 550), point(400, 600)]
  tab = open_with(Setup { ..hazardous, waypoints })
  print(tab)
  expect rows(tab, "legs").size == 10
  expect not tab.overflows_horizontally(css("html, .summary, .sheet, .sheet :has(> table)"))
  expect is_all_inside(tab, ".sheet-trips", ".sheet-trips td, .sheet-trips .hint")
  expect is_all_inside(tab, ".summary", ".checks h3, .checks p")
}

test "on paper, no column of a pursuit's times is cut off" {
  boats = [pointing_boat, Boat { ..plain_boat, id: 2, sailor: "Bartholomew Fitzgerald" }]
  tab = open_with(Setup { ..there_and_back, boats, is_pursuit: true })
  print(tab)
  expect rows(tab, "times")[0] == "Ann Test 14:20 12:19 24:38 53:54 1:00:00 300 m 0:59"
  expect not tab.overflows_horizontally(css("html, .sheet, .sheet :has(> table)"))
  expect is_all_inside(tab, ".sheet-times", ".sheet-times :is(th, td, .hint)")
}

test "the whole chart is printed, however it was zoomed" {
  tab = open_with(with_rock(there_and_back, point(500, 560)))
  tab.click("Zoom in")
  tab.press_in("Zoomable chart", "up")
  wait(1s)
  expect not is_all_inside(tab, ".zoomable-frame", ".shoal.flagged")
  print(tab)
  expect is_all_inside(tab, ".zoomable-frame", ".shoal.flagged, .area.flagged, .buoy")
}

test "in landscape, the chart shrinks to fit the sheet, and none of it is cut off" {
  tab = open_tab("/")
  tab.resize(1046, paper_width)
  tab.set_printing(true)
  expect is_all_inside(tab, ".zoomable-frame", "svg.chart")
  key = tab.bounding_box(css(".legend"))
  expect key.y + key.height <= F64(paper_width)
}
