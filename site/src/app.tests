import test_tabs { css, open_tab }

test "a first visit shows an example course that's clear of the shallows" with test_tabs {
  tab = open_tab("/")
  expect tab.texts(css(".buoy .letter")) == ["A", "B", "C"]
  expect tab.texts(css(".shoal text")) == ["Heron Bank", "The Knuckle", "Mussel Bar"]
  expect tab.count(css(".area")) == 3 and tab.count(css(".flagged")) == 0
}
