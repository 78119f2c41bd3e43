import test_tabs { BrowserTab, css }
import ../helpers { drag, flags, hold, open_panel, place_of, slide }
import ../rules/bay { Bay, Place }
import ../rules/geometry { point }
import ../rules/samples { open_water, there_and_back }
import ../rules/setup { Setup }

with test_tabs

// Buoy A is at (500, 550).
fn open_route(waypoints: List<Place>, jetty: Place = point(100, 550)) -> BrowserTab {
  open_panel("Course", Setup { ..there_and_back, waypoints, bay: Bay { ..open_water, jetty } })
}

fn places(tab: BrowserTab) -> List<Text> {
  tab.texts(css(".waypoint text")).map(number => place_of(tab, "Waypoint {number}"))
}

test "with no waypoints, a note says that the trips aren't worked out" {
  note = "With no waypoints, the trips out and home aren't worked out."
  tab = open_route([])
  expect tab.is_visible(note)
  tab.click("Add a waypoint")
  expect not tab.is_visible(note)
  tab.click("Remove waypoint 1")
  expect tab.is_visible(note)
}

test "the first waypoint is 60 m from the jetty, and up to three more each halve what's left" {
  // The buoy is 400 m east and 300 m south.
  tab = open_route([], jetty: point(100, 250))
  for _ in 0..4 { tab.click("Add a waypoint") }
  expect places(tab) == ["148 286", "324 418", "412 484", "456 517"]
  expect tab.is_disabled("Add a waypoint")
}

test "a new waypoint is rounded to the nearest meter" {
  // It would be at (142.4, 192.4), and then at (321, 371), and then at (410.5, 460.5).
  tab = open_route([], jetty: point(100, 150))
  for _ in 0..3 { tab.click("Add a waypoint") }
  expect places(tab) == ["142 192", "321 371", "411 461"]
}

test "the first waypoint goes on a buoy that's within 60 m, and can be dragged off it" {
  (jetty, place) = each((439, "499 550"), (440, "500 550"), (470, "500 550"), (500, "500 550"))
  tab = open_route([], jetty: point(jetty, 550))
  tab.click("Add a waypoint")
  expect places(tab) == [place]
  drag(tab, (500, 550), (500, 650))
  expect places(tab) == [place.replace("550", "650")] and place_of(tab, "Buoy A") == "500 550"
}

test "any waypoint can be removed, the rest renumber, and that can be undone" {
  tab = open_route([point(100, 100), point(200, 200), point(300, 300)])
  tab.click("Remove waypoint 2")
  expect tab.texts(css(".waypoint text")) == ["1", "2"] and places(tab) == ["100 100", "300 300"]
  tab.click("Remove waypoint 2")
  expect places(tab) == ["100 100"]
  for _ in 0..2 { tab.press("ctrl+z") }
  expect places(tab) == ["100 100", "200 200", "300 300"]
}

test "a waypoint is moved by a mouse, a finger or the keys, and is saved" {
  tab = open_route([point(100, 100), point(200, 200)])
  drag(tab, (205, 205), (305, 255))
  slide(tab, (100, 100), (100, 300))
  tab.press_in("Waypoint 2", "shift+up")
  hold(tab, (100, 300), (700, 600))
  tab.press("escape")
  tab.pointer_up()
  tab.reload()
  expect places(tab) == ["100 300", "300 225"]
}

test "each waypoint's row has the leg that leaves it, and the one that comes back" {
  tab = open_route([point(100, 250), point(100, 550)])
  expect tab.texts(css(".waypoint-row")) == [
    "Waypoint 1 1 → 2 180°, 300 m 2 → 1 000°, 300 m Shallows",
    "Waypoint 2 2 → A 090°, 400 m A → 2 270°, 400 m",
  ]

  // That beat's western corner is 50 m off the chart.
  expect flags(tab) == ["2 → 1 takes in water off the chart."]
}
