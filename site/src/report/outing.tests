// The example's whole outing, out, round and home. Lists are for Dana, Marcus, Priya and Tom.
import test_tabs { BrowserTab, css, open_tab }
import ../helpers {
  column, drag, enter, flags, open_saved, place_of, rows, verdict, verdict_and_reason,
}

with test_tabs

// The example, as the page saved it before it had waypoints.
const saved_earlier: [u8] = embed "saved_without_waypoints.json"

fn afloat(tab: BrowserTab) -> List<Text> { column(tab, "times", 4) }
fn head_home_by(tab: BrowserTab) -> List<Text> { column(tab, "trips", 4) }

fn open_in_a_westerly() -> BrowserTab {
  tab = open_tab("/")
  enter(tab, "Wind from degrees", "270")
  tab
}

test "the example has time for two laps with its trips, on screen and on paper" {
  tab = open_tab("/")
  for is_printing in [false, true] {
    tab.set_printing(is_printing)
    expect verdict(tab) == "Sail 2 laps" and tab.is_visible("Clear of the shallows")
    expect tab.is_visible("Out and home")
    expect column(tab, "trips", 2) == ["4:19", "3:38", "3:08", "2:38"]
    expect column(tab, "trips", 3) == ["5:43", "4:35", "3:48", "3:20"]
    expect afloat(tab) == ["52:57", "44:06", "37:43", "38:36"]
    expect head_home_by(tab) == ["45:27", "31:45", "47:39", "1:03:12"]
    expect column(tab, "legs", 1) == ["1 → A", "A → B", "B → C", "C → A", "A → 1"]
    expect tab.is_visible("Waypoint 1") and tab.is_visible(css(".route .out line"))
    expect tab.bounding_boxes(css(".trip-areas .area")).size == 2
  }
}

test "opposing streams, the replay and the laying bearings are about the race alone" {
  parts = css(".check-streams, .race-clock, .sheet-laying")
  tab = open_tab("/")
  expect tab.texts(css(".race-clock")) == ["0:00 of 33:24"]
  with_route = tab.texts(parts)
  tab.click("Course")
  tab.click("Remove waypoint 1")
  expect tab.texts(parts) == with_route
}

test "a minute more outside the race costs a lap, and the slowest boat's sitting out shortens everyone's wait" {
  tab = open_tab("/")
  tab.click("Safety")
  enter(tab, "Afloat outside the race minutes", "4")
  expect verdict_and_reason(tab) == "Sail 1 lap One more would keep Marcus out too long."

  enter(tab, "Afloat outside the race minutes", "3")
  tab.click("Fleet")
  tab.click("Dana is racing")
  expect verdict(tab) == "Sail 2 laps"
  expect afloat(tab)[0] == "43:19" and rows(tab, "trips")[0] == "Marcus 3:38 4:35 32:33"
}

test "in a westerly, the way home is a long beat over Mussel Bar" {
  tab = open_in_a_westerly()
  expect verdict(tab) == "Sail 1 lap"
    and afloat(tab)[1] == "35:38"
    and head_home_by(tab)[1] == "24:08"
  expect [2, 4, 6].map(number => column(tab, "legs", number)[4])
    == ["6 tacks", "220° and 321°", "14:16"]
  expect flags(tab) == ["A → 1 takes in Mussel Bar, the shore and water off the chart."]
  expect tab.texts(css(".check-cover"))
    == ["Beyond the safety boat's 400 m Tom may be 446 m off, reached in 1:13 at best."]
}

test "in a westerly, a second waypoint takes the beat home clear of Mussel Bar" {
  tab = open_in_a_westerly()
  tab.click("Course")
  tab.click("Add a waypoint")
  expect place_of(tab, "Waypoint 2") == "333 514"
  expect flags(tab) == ["A → 2 takes in Mussel Bar.", "2 → 1 takes in Mussel Bar."]

  drag(tab, (333, 514), (300, 430))
  expect tab.is_visible("Clear of the shallows") and tab.texts(css(".tether text")) == ["288 m"]
  expect column(tab, "trips", 2)[0] == "5:20" and column(tab, "trips", 3)[0] == "14:30"
  expect head_home_by(tab)[1] == "24:00"

  tab.click("Remove waypoint 1")
  expect tab.count(css(".waypoint")) == 1 and place_of(tab, "Waypoint 1") == "300 430"
  tab.click("Undo")
  expect place_of(tab, "Waypoint 1") == "126 488" and place_of(tab, "Waypoint 2") == "300 430"
}

test "in a strong current, the others wait for the slowest boat that can get out" {
  tab = open_tab("/")
  enter(tab, "Current toward degrees", "270")
  enter(tab, "Current speed knots", "3.2")
  expect verdict_and_reason(tab)
    == "No lap count fits Dana can't sail 1 → A in this wind and current."
  expect rows(tab, "trips")[0] == "Dana – 3:17 –" and column(tab, "trips", 2)[1] == "24:07"
  expect afloat(tab)[2] == "49:41" and head_home_by(tab)[2] == "26:44"
}

test "a short limit leaves little time before heading home, and a shorter one none" {
  (limit, latest) = each(("14", "0:45"), ("13", "–"))
  tab = open_tab("/")
  tab.click("Fleet")
  tab.click("Edit Marcus")
  enter(tab, "Time limit afloat minutes", limit)
  expect verdict(tab) == "No lap count fits" and head_home_by(tab)[1] == latest
}

test "without buoy A, the trips lead to B" {
  tab = open_tab("/")
  tab.click("Course")
  tab.click("Remove buoy A")
  expect column(tab, "legs", 1) == ["1 → B", "B → C", "C → B", "B → 1"]
  expect column(tab, "trips", 2)[0] == "6:00" and column(tab, "trips", 3)[0] == "5:41"
  expect verdict(tab) == "Sail 3 laps"
}

test "a setup saved without waypoints has its old figures, until one is added" {
  tab = open_saved(saved_earlier.utf8_lossy())
  expect tab.count(css(".alert, .waypoint")) == 0 and not tab.is_visible("Out and home")
  expect verdict(tab) == "Sail 2 laps" and afloat(tab) == ["48:25", "40:52", "35:23", "36:48"]

  tab.click("Course")
  tab.click("Add a waypoint")
  expect place_of(tab, "Waypoint 1") == "126 488"
  expect verdict(tab) == "Sail 1 lap" and afloat(tab)[1] == "35:40"
  for _ in 0..3 { tab.click("Add a waypoint") }
  expect tab.count(css(".waypoint")) == 4 and tab.is_disabled("Add a waypoint")
}

test "a standard course fits with the trips, and a waypoint that's ashore flags both" {
  tab = open_in_a_westerly()
  tab.click("Course")
  tab.click("Triangle")
  expect place_of(tab, "Buoy A") != "540 540" and place_of(tab, "Waypoint 1") == "126 488"
  expect tab.count(css(".areas .area")) == 3 and tab.count(css(".areas .flagged")) == 0
  expect verdict(tab) == "Sail 2 laps" and tab.count(css(".over")) == 0

  drag(tab, (126, 488), (30, 480))
  expect flags(tab)
      .filter(flag => flag.contains("the shore"))
      .map(flag => Text(flag.cut_text(" takes").0))
    == ["1 → A", "A → 1"]
}

test "with everyone sitting out, the page gives just the legs' lengths, and has no race to play" {
  tab = open_tab("/")
  tab.click("Fleet")
  for sailor in ["Dana", "Marcus", "Priya", "Tom"] { tab.click("{sailor} is racing") }
  expect verdict_and_reason(tab)
    == "Nobody is racing Add a boat under Fleet, or tick one that's sitting out."
  for sheet in ["times", "trips"] {
    expect tab.has_text(css(".sheet-{sheet}"), "Nobody is racing.")
  }

  expect rows(tab, "legs") == [
    "1 → A – 417 m – – –",
    "A → B – 345 m – – –",
    "B → C – 329 m – – –",
    "C → A – 328 m – – –",
    "A → 1 – 417 m – – –",
  ]
  expect tab.count(css(".check-cover")) == 0 and tab.is_disabled("Play the race")
}
