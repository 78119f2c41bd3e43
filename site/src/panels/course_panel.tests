import test_tabs { BrowserTab, css }
import ../helpers { enter, open_panel, open_with, place_of, verdict }
import ../rules/example { example }
import ../rules/samples { there_and_back }

with test_tabs

fn legs(tab: BrowserTab) -> List<Text> { tab.texts(css(".buoy-row strong")) }

test "a new buoy splits the longest leg, and the course can be reversed" {
  tab = open_panel("Course", there_and_back)
  tab.click("Add a buoy")
  expect place_of(tab, "Buoy C") == "580 350"
  expect tab.texts(css(".buoy-row"))
    == ["A → C 022°, 215 m", "C → B 338°, 215 m", "B → A 180°, 400 m"]
  tab.click("Go the other way")
  expect legs(tab) == ["A → B", "B → C", "C → A"]
}

test "a course has two to eight buoys, and a letter is used again once it's free" {
  tab = open_panel("Course", there_and_back)
  expect tab.is_disabled("Remove buoy A")
  for _ in 0..6 { tab.click("Add a buoy") }
  expect tab.is_disabled("Add a buoy")
  tab.click("Remove buoy D")
  tab.click("Add a buoy")
  expect tab.texts(css(".buoy .letter")).sorted().join("") == "ABCDEFGH"
}

test "the first buoy in the order is the start" {
  tab = open_panel("Course", there_and_back)
  tab.press_in("Move buoy A", "space")
  tab.press("down")
  tab.press("space")
  expect legs(tab) == ["B → A", "A → B"]
  expect tab.texts(css(".buoy.start .letter")) == ["B"]
}

test "a standard course is laid square to the wind, in one step that can be undone" {
  tab = open_with(there_and_back)
  enter(tab, "Wind from degrees", "90")
  tab.click("Course")
  tab.click("Up and down")
  expect tab.texts(css(".buoy-row")) == ["A → B 090°, 450 m", "B → A 270°, 450 m"]
  expect place_of(tab, "Safety boat's station") == "500 350"
  tab.click("Undo")
  expect place_of(tab, "Buoy A") == "500 550"
    and place_of(tab, "Safety boat's station") == "600 350"
}

test "a standard course takes no account of the safety boat's range, and the page warns of that" {
  tab = open_panel("Safety", example)
  enter(tab, "Safety boat's range meters", "250")
  tab.click("Course")
  tab.click("Up and down")
  expect place_of(tab, "Buoy A") == "530 560" and place_of(tab, "Buoy B") == "470 140"
  expect place_of(tab, "Safety boat's station") == "460 410"
  expect verdict(tab) == "Sail 2 laps" and tab.is_visible("Clear of the shallows")
  expect tab.texts(css(".check-cover"))
    == ["Beyond the safety boat's 250 m Dana may be 343 m off, reached in 0:56 at best."]
}

test "the course is left alone if no standard one fits" {
  tab = open_with(there_and_back)
  enter(tab, "Wind speed knots", "0")
  tab.click("Course")
  tab.click("Triangle")
  expect tab.has_text(css(".toast"), "No course of that shape was found")
  expect legs(tab) == ["A → B", "B → A"]
}
