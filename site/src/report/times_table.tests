import test_tabs { css }
import ../helpers { cells, column, enter, open_panel, open_with, rows }
import ../rules/boat { Boat }
import ../rules/example { example }
import ../rules/samples { plain_boat, pointing_boat, there_and_back }

with test_tabs

test "the table of times has each boat's times, and its distance from the safety boat" {
  tab = open_with(there_and_back)

  // Three laps of 739 s and a fifth more take 2,661 s. 300 m at 10 knots takes 59 s.
  expect cells(tab, "times") == ["Ann Test", "12:19", "36:57", "54:21", "1:00:00", "300 m", "0:59"]
  expect tab.has_text(css(".sheet-times thead"), "Race of 3 laps")
}

test "in a mixed fleet, the widest zigzag is the farthest away and the slowest boat ends the race" {
  ben = Boat { ..plain_boat, id: 2, sailor: "Ben" }
  tab = open_with(Setup { ..there_and_back, boats: [pointing_boat, ben] })

  // Ben's western corner is 361 m off the line, and his lap takes 847 s and 322 s.
  expect rows(tab, "times") == [
    "Ann Test 12:19 24:38 39:34 1:00:00 300 m 0:59",
    "Ben Test 19:29 38:58 56:46 1:00:00 461 m 1:30",
  ]
  expect tab.texts(css(".check-cover p")) == ["Ben may be 461 m off, reached in 1:30 at best."]
  expect tab.texts(css(".race-clock")) == ["0:00 of 38:58"]
}

test "only a distance that's beyond the safety boat's range is marked as over" {
  tab = open_panel("Safety", example)
  enter(tab, "Safety boat's range meters", "325")
  expect column(tab, "times", 6) == ["320 m", "301 m", "288 m", "349 m"]
  expect tab.texts(css(".sheet-times .over")) == ["349 m"]
}

test "clicks on “Reached in” sort the times by it, then reverse them, then restore the fleet's order" {
  tab = open_with(example)
  for (sailors, reached_in) in [
    ("Priya Marcus Dana Tom", "0:47 0:49 0:52 0:57"),
    ("Tom Dana Marcus Priya", "0:57 0:52 0:49 0:47"),
    ("Dana Marcus Priya Tom", "0:52 0:49 0:47 0:57"),
  ] {
    tab.click(css(".sheet-times th button", text: "Reached in"))
    expect tab.texts(css(".sheet-times tbody strong")).join(" ") == sailors
    expect column(tab, "times", 7).join(" ") == reached_in
  }
}

type FleetSize = Int where 1 <= it <= 150

test "the times list everyone who is racing at once, however many, and however sorted" (
  size: FleetSize,
) {
  names = List.filled_by(size, id => "Sailor {id.zero_pad(3)}")
  boats = List.filled_by(size, id => Boat { ..pointing_boat, id, sailor: names[id] })
  tab = open_with(Setup { ..there_and_back, boats })
  expect tab.texts(css(".sheet-times tbody strong")) == names
  for _ in 0..2 { tab.click(css(".sheet-times th:first-child button")) }
  expect tab.texts(css(".sheet-times tbody strong")) == names.reversed()
}
