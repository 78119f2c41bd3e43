import test_tabs { BrowserTab, css }
import ../helpers { enter, open_with }
import ../rules/bay { Bay, Place, Shoal }
import ../rules/geometry { point }
import ../rules/samples { open_water, there_and_back, with_rock, with_west_coast }
import ../rules/setup { Setup }

with test_tabs

test "the beat's shading is the diamond of its zigzags, with 15 m of sea room" {
  tab = open_with(there_and_back)
  expect tab.attribute(css(".areas > :first-child"), "d")
    == "M289.4,339.4L489.4,139.4A15,15 0 0 1 510.6,139.4L710.6,339.4A15,15 0 0 1 710.6,360.6"
      + "L510.6,560.6A15,15 0 0 1 489.4,560.6L289.4,360.6A15,15 0 0 1 289.4,339.4Z"
}

fn drawn(tab: BrowserTab, selector: Str, name: Str) -> Text {
  tab.attribute(css(selector), name) else panic("{selector} has no {name}")
}

test "the shore's shallows are drawn just as far out as they're flagged" {
  width = drawn(open_with(there_and_back), ".foreshore", "stroke-width").to_int() else 0
  expect width == 40

  // Half of the stroke is over the water, and the beat's area reaches west to 285.
  for gap in [0, 1] {
    x = 285 - gap - width / 2
    tab = open_with(with_west_coast(there_and_back, x))
    expect drawn(tab, ".foreshore", "d").contains(" {x},500 ")
    expect tab.count(css(".area.flagged")) == 1 - gap
  }
}

// Whether this shape is the one that the pointer finds at a place on the chart.
fn is_on_top(tab: BrowserTab, selector: Str, x: F64, y: F64) -> Bool {
  (chart, shape) = (tab.bounding_box(css("svg.chart")), tab.bounding_box(css(selector)))
  scale = chart.width / 1000.0
  tab.point_at(css(selector), chart.x + x * scale - shape.x, chart.y + y * scale - shape.y)
  tab.count(css("{selector}:hover")) == 1
}

test "no style makes the shore's shallows any wider or narrower than 20 m" {
  tab = open_with(with_west_coast(there_and_back, 150))
  expect is_on_top(tab, ".land", 148.0, 455.0)
  expect is_on_top(tab, ".foreshore", 168.0, 455.0)
  expect is_on_top(tab, ".water", 172.0, 455.0)
}

test "a rock under the compass rose can still be seen" {
  tab = open_with(with_rock(there_and_back, point(935, 122)))
  tab.point_at(css("svg.chart"), 935.0, 122.0)
  expect tab.count(css(".shoal:hover")) == 1
}

test "nothing that's drawn hides a stretch of shallows, anywhere on the chart" {
  set_time_limit(120s)
  everywhere = Shoal { id: 0, name: "Flats", corners: open_water.shore, reach: 5 }
  tab = open_with(Setup { ..there_and_back, bay: Bay { ..open_water, shoals: [everywhere] } })

  // These places miss the pieces, the lines and the lettering, which may lie on top.
  var hidden = List<(Int, Int)>()
  for x in 35..1000 by 100 {
    for y in 20..700 by 100 {
      tab.point_at(css("svg.chart"), F64(x), F64(y))
      if tab.count(css(".shoal:hover")) == 0 { hidden.push((x, y)) }
    }
  }

  expect hidden == []
}

test "the land and its shallows are drawn along all of the coast that's checked" {
  bay = Bay { ..open_water, shore: [point(90, 80), point(900, 130), point(500, 700)] }
  tab = open_with(Setup { ..there_and_back, bay })
  coast = "M{bay.coastline().map(place => "{place.x},{place.y}").join(" ")}Z"
  expect drawn(tab, ".foreshore", "d") == coast
  expect drawn(tab, ".land", "d") == "M-500,-500H1500V1200H-500Z{coast}"
}

test "each shoal is drawn where it's checked, and only the one that's taken in is marked" {
  bar: List<Place> = [point(200, 350), point(265, 350)]
  shoals = [
    Shoal { id: 0, name: " ", corners: [point(900, 300)], reach: 30 },
    Shoal { id: 1, name: "The Bar", corners: bar, reach: 20 },
  ]
  tab = open_with(Setup { ..there_and_back, bay: Bay { ..open_water, shoals } })
  expect tab.texts(css(".shoal text")) == ["Unnamed shallows", "The Bar"]
  expect drawn(tab, ".shoal.flagged .bank", "d")
    == "M200,330L265,330A20,20 0 0 1 265,370L200,370A20,20 0 0 1 200,330Z"
  expect drawn(tab, ".shoal:not(.flagged) .bank", "d")
    == "M870,300A30,30 0 0 1 930,300A30,30 0 0 1 870,300Z"
}

test "each leg's arrow points the way that it's sailed" {
  tab = open_with(there_and_back)
  expect tab.attribute(css(".legs > :first-child path"), "transform")?.ends_with("rotate(0)")
    == true
  expect tab.attribute(css(".legs > :last-child path"), "transform")?.ends_with("rotate(180)")
    == true
}

test "the rose and the streaks follow the weather" {
  tab = open_with(there_and_back)
  enter(tab, "Wind from degrees", "70")
  enter(tab, "Current toward degrees", "200")
  expect tab.attribute(css(".wind-arrow"), "transform") == "rotate(70)"
  expect tab.attribute(css(".current-arrow"), "transform") == "rotate(200)"
  expect tab.attribute(css(".streaks"), "transform") == "translate(500 350) rotate(70)"
}
