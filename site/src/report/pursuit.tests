// The example as a pursuit. Lists are for Dana, Marcus, Priya and Tom.
import test_tabs { BrowserTab, css, open_tab }
import ../helpers {
  column, drag, enter, open_panel, open_saved, open_with, place_of, verdict, verdict_and_reason,
}
import ../rules/boat { Boat }
import ../rules/example { example }
import ../rules/setup { Setup }

with test_tabs

const tick_box = "Pursuit start"

// The example, as the page saved it before it had pursuits.
const saved_earlier: [u8] = embed "saved_without_pursuit.json"

fn headings(tab: BrowserTab) -> List<Text> { tab.texts(css(".sheet-times th")) }

fn starts(tab: BrowserTab) -> List<Text> { column(tab, "times", 2) }

// How far each boat in the replay is east and south of buoy A, to the nearest meter.
fn offsets(tab: BrowserTab) -> List<(Int, Int)> {
  List.filled_by(4, color => {
    place = place_of(tab, css(".dinghy.boat-{color}")).words().list()
    meters = place.filter_map(word => word.to_float()?.round().to_int())
    (meters[0] - 540, meters[1] - 540)
  })
}

// Everyone has 75 minutes here. The Fleet tab is left open.
fn open_pursuit() -> BrowserTab {
  boats = example.boats.map(boat => Boat { ..boat, limit_minutes: 75 })
  tab = open_panel("Fleet", Setup { ..example, boats })
  tab.click(tick_box)
  tab
}

test "the example has one start, both as it first opens and as it was saved earlier" {
  tab = if each(false, true) { open_saved(saved_earlier.utf8_lossy()) } else { open_tab("/") }
  tab.click("Fleet")
  expect tab.count(css(".alert")) == 0 and not tab.is_checked(tick_box)
  expect verdict(tab) == "Sail 2 laps" and not tab.screen().contains("Starts at")
  tab.type("Time into the race", "60")
  expect offsets(tab).all(((_, south)) => south < -20)
}

test "the tick for a pursuit is saved, and can be undone" {
  tab = open_pursuit()
  tab.reload()
  tab.click("Fleet")
  expect tab.is_checked(tick_box)

  tab.click(tick_box)
  expect not tab.is_checked(tick_box) and not tab.screen().contains("Starts at")
  tab.click("Undo")
  expect tab.is_checked(tick_box) and headings(tab)[1] == "Starts at"
}

test "the slowest starts first and the others by the time that they gain, on screen and on paper" {
  tab = open_pursuit()
  for is_printing in [false, true] {
    tab.set_printing(is_printing)
    expect verdict(tab) == "Sail 3 laps"
    expect headings(tab)[..4] == ["Sailor", "Starts at", "Each lap", "Race of 3 laps"]
    expect column(tab, "times", 4) == ["50:06", "40:15", "33:06", "34:57"]
    expect starts(tab) == ["0:00", "9:51", "17:00", "15:09"]
    expect column(tab, "trips", 4) == ["1:00:27", "1:01:45", "1:02:39", "1:03:12"]
    expect tab.has_text(
      css(".pursuit-note"),
      "from the first start. “Starts at”, “Head home by” and the replay's clock count from it.",
    )
    expect tab.has_text(css(".sheet-trips .hint"), "the latest time after the first start")
  }
}

test "in the replay, boats wait at the first buoy for their starts, and all finish together" {
  tab = open_pursuit()
  tab.type("Time into the race", "720")
  expect tab.texts(css(".race-clock")) == ["12:00 of 50:06"]
  expect offsets(tab).map(offset => offset == (0, 0)) == [false, false, true, true]
  expect tab.texts(css(".distances li"))[2..] == ["Priya 198 m", "Tom 198 m"]

  // Buoy C is 305 m west of A and 120 m north, and nobody sails 20 m in the last six seconds.
  tab.type("Time into the race", "3000")
  for (east, south) in offsets(tab) {
    expect -20 < east < 0 and (south - east * 120 / 305).abs() <= 1
  }

  tab.type("Time into the race", "3006")
  expect tab.count(css(".dinghy")) == 0
}

test "with no route, a pursuit's note doesn't speak of heading home" {
  tab = open_with(Setup { ..example, waypoints: [], is_pursuit: true })
  expect tab.has_text(css(".pursuit-note"), "“Starts at” and the replay's clock count from it.")
}

test "a sailor who sits out isn't chased" {
  tab = open_pursuit()
  tab.click("Dana is racing")
  expect verdict(tab) == "Sail 4 laps" and starts(tab) == ["0:00", "9:32", "7:04"]
}

test "a pursuit's starts follow the wind and the buoys" {
  tab = open_pursuit()
  tab.click("Weather")
  enter(tab, "Wind from degrees", "270")
  expect verdict(tab) == "Sail 2 laps" and starts(tab) == ["0:00", "7:12", "12:10", "10:40"]
  enter(tab, "Wind from degrees", "350")
  drag(tab, (480, 200), (480, 300))
  expect verdict(tab) == "Sail 3 laps" and starts(tab) == ["0:00", "8:00", "14:33", "11:54"]
}

test "boats with the same time start together, and one that's alone starts at once" {
  tab = open_pursuit()
  tab.click("Add a boat")
  tab.type("Sailor", "Lee")
  tab.type("Time limit afloat minutes", "75")
  tab.click("Save")
  expect starts(tab) == ["0:00", "9:51", "17:00", "15:09", "0:00"]
  for sailor in ["Dana", "Marcus", "Tom", "Lee"] { tab.click("{sailor} is racing") }
  expect column(tab, "times", 1) == ["Priya Martin 16"] and starts(tab) == ["0:00"]
}

test "a boat that can't get round has no start, and the others' are for one lap" {
  tab = open_pursuit()
  tab.click("Weather")
  enter(tab, "Current toward degrees", "270")
  enter(tab, "Current speed knots", "3.2")
  expect verdict(tab) == "No lap count fits" and starts(tab) == ["–", "0:00", "11:33", "15:07"]
}

test "with the example's own limits, Marcus's wait for his start costs a lap" {
  tab = open_tab("/")
  tab.click("Fleet")
  tab.click(tick_box)

  // Two laps keep him out for 44:06 from one start, and he would wait 6:34 for Dana.
  expect verdict_and_reason(tab) == "Sail 1 lap One more would keep Marcus out too long."
  expect starts(tab) == ["0:00", "3:17", "5:40", "5:03"]

  // He has 180 s outside the race, 197 s to wait, and 1.15 * (259 + 805 + 275) s to sail.
  expect column(tab, "times", 5)[1] == "31:57"
  expect tab.texts(css(".limits .figure"))[1] == "32 of 45 min"
}

test "the times can be sorted by a pursuit's starts, and still list everyone once it's unticked" {
  tab = open_pursuit()
  tab.click(css(".sheet-times th:nth-child(2) button"))
  expect starts(tab) == ["0:00", "9:51", "15:09", "17:00"]
  tab.click(tick_box)
  expect tab.texts(css(".sheet-times tbody strong")) == ["Dana", "Marcus", "Priya", "Tom"]
}

test "every column of a pursuit's times is in view on a laptop, and nothing spills off a phone" {
  tab = open_pursuit()
  for width in [1280, 360] {
    tab.resize(width, 800)
    expect not tab.overflows_horizontally(css("html, .panels, .sheet-times :has(> table)"))
    expect starts(tab)[1].ends_with("9:51")
  }
}
