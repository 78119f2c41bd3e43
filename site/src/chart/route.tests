import test_tabs { css }
import ../helpers { open_with }
import ../rules/geometry { point }
import ../rules/samples { there_and_back, with_a_beat_home, with_rock }

with test_tabs

test "the route is drawn from the jetty, with an arrow each way" {
  tab = open_with(with_a_beat_home)
  expect ["x1", "y1", "x2", "y2"].map(end => tab.attribute(css(".tow"), end) else "").join(" ")
    == "100 550 500 150"
  expect tab.attribute(css(".route .out path"), "transform") == "translate(500 302) rotate(180)"
  expect tab.attribute(css(".route .home path"), "transform") == "translate(500 398) rotate(0)"
  expect tab.is_visible("Trips out and home")
}

test "a beat home has its zigzag and its diamond, apart from the race's areas" {
  tab = open_with(with_a_beat_home)
  expect tab.count(css(".areas .area")) == 2 and tab.count(css(".trip-areas .area")) == 2
  expect tab.attribute(css(".route polyline"), "points")
    == "500,550 450,500 550,400 450,300 550,200 500,150"
  expect tab.attribute(css(".trip-areas > :last-child"), "d")
    == "M289.4,339.4L489.4,139.4A15,15 0 0 1 510.6,139.4L710.6,339.4A15,15 0 0 1 710.6,360.6"
      + "L510.6,560.6A15,15 0 0 1 489.4,560.6L289.4,360.6A15,15 0 0 1 289.4,339.4Z"
}

test "a shoal that only a trip takes in is marked" {
  expect open_with(with_rock(with_a_beat_home, point(275, 350))).count(css(".shoal.flagged")) == 1
  expect open_with(with_rock(with_a_beat_home, point(274, 350))).count(css(".shoal.flagged")) == 0
}

test "with no waypoints, there's no route on the chart or in its key" {
  tab = open_with(there_and_back)
  expect tab.count(css(".route, .trip-areas .area")) == 0
    and not tab.is_visible("Trips out and home")
}
