import test_tabs { css }
import ../helpers { enter, open_with }
import ../rules/samples { there_and_back }

with test_tabs

test "the beat's shading is the diamond of its zigzags, with 15 m of sea room" {
  tab = open_with(there_and_back)
  expect tab.attribute(css(".areas > :first-child"), "d")
    == "M289.4,339.4L489.4,139.4A15,15 0 0 1 510.6,139.4L710.6,339.4A15,15 0 0 1 710.6,360.6"
      + "L510.6,560.6A15,15 0 0 1 489.4,560.6L289.4,360.6A15,15 0 0 1 289.4,339.4Z"
}

test "each leg's arrow points the way that it's sailed" {
  tab = open_with(there_and_back)
  expect tab.attribute(css(".legs > :first-child path"), "transform")?.ends_with("rotate(0)")
    == true
  expect tab.attribute(css(".legs > :last-child path"), "transform")?.ends_with("rotate(180)")
    == true
}

test "the rose and the streaks follow the weather" {
  tab = open_with(there_and_back)
  enter(tab, "Wind from degrees", "70")
  enter(tab, "Current toward degrees", "200")
  expect tab.attribute(css(".wind-arrow"), "transform") == "rotate(70)"
  expect tab.attribute(css(".current-arrow"), "transform") == "rotate(200)"
  expect tab.attribute(css(".streaks"), "transform") == "translate(500 350) rotate(70)"
}
