import test_tabs { css }
import ../helpers { cells, enter, open_with, rows }
import ../rules/boat { Boat, Polar }
import ../rules/geometry { point }
import ../rules/samples { plain_boat, pointing_boat, there_and_back, with_a_beat_home, with_rock }
import ../rules/setup { Setup }

with test_tabs

test "each sailor has their own headings, and a flagged leg is marked" {
  ben = Boat { ..plain_boat, id: 2, sailor: "Ben" }
  tab = open_with(Setup {
    ..with_rock(there_and_back, point(300, 350)),
    boats: [pointing_boat, ben],
  })

  expect rows(tab, "legs") == [
    "A → B Shallows 4 tacks 400 m 315° and 045° 45° 6:57",
    "B → A Straight 400 m 180° 180° 5:22",
  ]

  // Ben makes 1.002 knots to windward, so he takes 777 s, and 70 more for his turns.
  tab.type("Sailor to show the legs for", "Ben")
  expect rows(tab, "legs")[0] == "A → B Shallows 6 tacks 400 m 299° and 061° 61° 14:07"

  tab.click("Fleet")
  tab.click("Remove Ben")
  expect tab.is_visible("Ann can sail no closer to the wind than 45°.")
}

test "the trips' legs are listed with the lap's, in the order that they're sailed" {
  tab = open_with(Setup { ..with_a_beat_home, waypoints: [point(100, 150), point(500, 150)] })
  expect rows(tab, "legs") == [
    "1 → 2 Straight 400 m 090° 90° 3:25",
    "2 → A Straight 400 m 180° 180° 5:22",
    "A → B Straight 200 m 090° 90° 1:48",
    "B → A Straight 200 m 270° 90° 1:48",
    "A → 2 4 tacks 400 m 315° and 045° 45° 6:57",
    "2 → 1 Straight 400 m 270° 90° 3:25",
  ]
}

test "a run that's gybed counts in full toward the lap" {
  polar = Polar { ..pointing_boat.polar, broad_reach: 6.0, run: 2.0 }
  tab = open_with(Setup { ..there_and_back, boats: [Boat { ..pointing_boat, polar }] })
  expect rows(tab, "legs")[1] == "B → A 4 gybes 400 m 222° and 138° 138° 3:53"
  expect tab.attribute(css(".tracks polyline:last-child"), "points")
    == "500,150 455,200 545,300 455,400 545,500 500,550"

  // A lap takes 417 s and 233 s, or 13 minutes with its margin, so a fourth is 2 minutes too many.
  expect cells(tab, "times")[1..4] == ["10:50", "32:30", "49:00"]
}

test "a leg that can't be sailed has no figures" {
  tab = open_with(there_and_back)
  enter(tab, "Wind speed knots", "0")
  expect rows(tab, "legs")[0] == "A → B Can't be sailed 400 m – – –"
  expect rows(tab, "times") == ["Ann Test – – – 1:00:00 – –"]
}

test "in a current, the headings keep clear of the measured wind and the one that's felt" {
  tab = open_with(there_and_back)
  enter(tab, "Current toward degrees", "270")
  enter(tab, "Current speed knots", "1")

  // The boats feel the wind from 354°.
  expect cells(tab, "legs")[3..5] == ["309° and 045°", "45° and 51°"]
  expect tab.has_text(css(".sheet-laying"), "from 000° and 1.0 kn of current toward 270°.")
}

test "a heading keeps clear of a felt wind that falls between two degrees" {
  tab = open_with(there_and_back)
  enter(tab, "Current toward degrees", "90")
  enter(tab, "Current speed knots", "0.6")

  // The boats feel the wind from 3.4°, so 048° would be less than Ann's 45° off it.
  expect cells(tab, "legs")[3] == "315° and 049°"
}
