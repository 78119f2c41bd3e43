import test_tabs { css }
import ../helpers { enter, flags, hold, open_with }
import ../rules/geometry { point }
import ../rules/samples { there_and_back, with_rock }
import ../rules/setup { Buoy, Setup }

with test_tabs

test "a leg is flagged in words and on the chart, while its buoy is still held" {
  tab = open_with(with_rock(there_and_back, point(250, 320)))
  expect tab.texts(css(".check-shallows h3")) == ["Clear of the shallows"]
  expect tab.count(css(".flagged")) == 0

  hold(tab, (500, 150), (500, 80))
  expect tab.texts(css(".check-shallows"))
    == ["1 leg risks running aground A → B takes in The Rock."]
  expect tab.count(css(".area.flagged")) == 1 and tab.count(css(".shoal.flagged")) == 1
}

test "every flagged leg is listed" {
  tab = open_with(with_rock(there_and_back, point(500, 350)))
  expect flags(tab) == ["A → B takes in The Rock.", "B → A takes in The Rock."]
}

test "opposing streams are named and hatched, until the wind takes the zigzag away" {
  places = [point(500, 550), point(500, 150), point(350, 150), point(350, 550)]
  buoys = List.filled_by(4, id => Buoy { id, at: places[id] })
  tab = open_with(Setup { ..there_and_back, buoys })
  expect tab.texts(css(".check-streams")) == ["Opposing streams meet in 1 place A → B meets C → D."]
  expect tab.count(css(".meeting-zone")) == 1

  enter(tab, "Wind from degrees", "45")
  expect tab.texts(css(".check-streams h3")) == ["No opposing streams"]
  expect tab.count(css(".meeting-zone")) == 0
}

test "a zigzag that leaves the chart is flagged" {
  tab = open_with(there_and_back)
  for _ in 0..14 {
    tab.press_in("Buoy A", "shift+left")
    tab.press_in("Buoy B", "shift+left")
  }

  expect flags(tab) == ["A → B takes in water off the chart."]
}
