import test_tabs { css, open_tab }

with test_tabs

test "a first visit shows an example course that's clear of the shallows" {
  tab = open_tab("/")
  expect tab.texts(css(".buoy .letter")) == ["A", "B", "C"]
  expect tab.texts(css(".shoal text")) == ["Heron Bank", "The Knuckle", "Mussel Bar"]
  expect tab.count(css(".areas .area")) == 3 and tab.count(css(".trip-areas .area")) == 2
  expect tab.count(css(".flagged")) == 0
}

test "every panel fits a phone" {
  tab = open_tab("/")
  tab.resize(360, 740)
  for panel in ["Weather", "Course", "Fleet", "Safety", "Bay"] {
    tab.click(panel)
    expect not tab.overflows_horizontally(css("html"))
    expect not tab.overflows_horizontally(css(".panels"))
  }
}

test "clicking and typing at random breaks nothing" {
  set_time_limit(120s)
  tab = open_tab("/")
  tab.set_frame_rate(2)
  tab.run_random_steps(120)
}
