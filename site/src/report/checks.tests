import test_tabs { css }
import ../helpers { hold, open_with }
import ../rules/geometry { point }
import ../rules/samples { there_and_back, with_rock }

with test_tabs

test "a leg is flagged in words and on the chart, while its buoy is still held" {
  tab = open_with(with_rock(there_and_back, point(250, 320)))
  expect tab.texts(css(".check-shallows h3")) == ["Clear of the shallows"]
  expect tab.count(css(".flagged")) == 0

  hold(tab, (500, 150), (500, 80))
  expect tab.texts(css(".check-shallows"))
    == ["1 leg risks running aground A → B takes in The Rock."]
  expect tab.count(css(".area.flagged")) == 1 and tab.count(css(".shoal.flagged")) == 1
}

test "every flagged leg is listed" {
  tab = open_with(with_rock(there_and_back, point(500, 350)))
  expect tab.texts(css(".check-shallows p"))
    == ["A → B takes in The Rock.", "B → A takes in The Rock."]
}
