// The worked example in README.md. If a figure here changes, change it there too.
import test_tabs { css, open_tab }
import ./helpers { column, enter, flags, rows, verdict, verdict_and_reason }

with test_tabs

test "the README's race for an easterly goes as it's shown" {
  tab = open_tab("/")
  enter(tab, "Wind from degrees", "90")
  enter(tab, "Wind speed knots", "12")
  expect verdict(tab) == "Sail 2 laps"
  expect flags(tab) == ["1 → A takes in Mussel Bar and water off the chart."]

  tab.click("Fleet")
  tab.click("Edit Marcus")
  tab.type("Time limit afloat minutes", "35")
  tab.click("Save")
  expect verdict_and_reason(tab) == "Sail 1 lap One more would keep Marcus out too long."

  tab.click("Course")
  tab.click("Box")
  expect verdict(tab) == "Sail 2 laps" and tab.count(css(".buoy")) == 4
  expect tab.is_visible("Clear of the shallows") and tab.is_visible("No opposing streams")
  expect tab.texts(css(".limits li"))[1] == "Marcus 34 of 35 min"

  tab.click("Safety")
  enter(tab, "Safety boat's range meters", "250")
  expect tab.texts(css(".check-cover"))
    == ["Within the safety boat's 250 m Dana may be 247 m off, reached in 0:41 at best."]

  expect rows(tab, "laying")[0] == "Buoy A The jetty 075° 183 m 075°, 183 m"
  expect column(tab, "trips", 4)[1] == "27:26"
}
