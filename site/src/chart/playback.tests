import test_tabs { BrowserTab, css, open_tab, wait }
import ../helpers { cells, enter, open_with, verdict }
import ../rules/boat { Boat }
import ../rules/samples { pointing_boat, there_and_back }
import ../rules/setup { Setup }

with test_tabs

test "the slider puts each boat on its track, with its distance from the safety boat" {
  tab = open_with(there_and_back)
  expect tab.count(css(".dinghy")) == 0
  tab.type("Time into the race", "578")
  expect tab.texts(css(".race-clock")) == ["9:38 of 36:57"]
  expect tab.texts(css(".distances li")) == ["Ann 100 m"]
  expect tab.attribute(css(".dinghy .marker > g"), "transform") == "rotate(180)"

  // On starboard tack, the boom is out to port.
  tab.type("Time into the race", "20")
  expect tab.attribute(css(".boom"), "transform") == "translate(0 -5) rotate(22)"
}

test "in a current, a boat is drawn on the heading that the table gives" {
  tab = open_with(there_and_back)
  enter(tab, "Current toward degrees", "90")
  enter(tab, "Current speed knots", "1")
  expect cells(tab, "legs")[3] == "315° and 051°"

  // Over the ground it goes toward 331°, which is closer to the wind than it can point.
  tab.type("Time into the race", "20")
  expect tab.attribute(css(".dinghy .marker > g"), "transform") == "rotate(315)"
}

test "the race plays to its end, stops, and can be played again" {
  tab = open_with(there_and_back)
  tab.set_frame_rate(5)
  tab.click("Play the race")
  wait(36s)
  expect tab.count(css(".dinghy")) == 1
  wait(2s)
  expect tab.texts(css(".race-clock")) == ["36:57 of 36:57"] and tab.count(css(".dinghy")) == 0

  tab.click("Play the race")
  wait(2s)
  tab.click("Pause")
  wait(5s)
  expect tab.texts(css(".race-clock")) == ["2:00 of 36:57"]
}

test "the race stops if the wind dies while it's playing" {
  tab = open_with(there_and_back)
  tab.click("Play the race")
  wait(1s)
  enter(tab, "Wind speed knots", "0")
  wait(1s)
  expect tab.is_disabled("Play the race") and tab.texts(css(".race-clock")) == ["0:00 of 0:00"]
}

test "a wind that's typed counts once a finger moves the slider" {
  tab = open_with(there_and_back)
  tab.type("Wind speed knots", "4")
  tab.finger_down("Time into the race", 8.0, 8.0)
  tab.finger_move("Time into the race", 200.0, 8.0)
  tab.finger_up()
  expect verdict(tab) == "Sail 2 laps" and tab.count(css(".dinghy")) == 1
}

const labels = ".distances li"

fn overlapping_labels(tab: BrowserTab) -> Int {
  boxes = tab.bounding_boxes(css(labels))
  boxes.count(box => boxes.count(other => other.overlaps(box)) > 1)
}

test "the example's names and distances can all be read while its boats are bunched" {
  tab = open_tab("/")
  tab.type("Time into the race", "30")
  expect tab.texts(css(labels)) == ["Dana 171 m", "Marcus 164 m", "Priya 158 m", "Tom 161 m"]
  expect overlapping_labels(tab) == 0 and tab.count(css(".dinghy text")) == 0

  // A name's color is what ties it to its boat.
  expect tab.texts(css(".distances .boat-3")) == ["Tom 161 m"]
    and tab.count(css(".dinghy.boat-3")) == 1
}

test "a fleet that sails as one has every name and distance clear, on any screen" {
  (size, width) = each((2, 1280), (30, 1280), (9, 360))
  names = List.filled_by(size, id => "{id}{"W".repeat(id * 7 % 29)}")
  boats = List.filled_by(size, id => Boat { ..pointing_boat, id, sailor: names[id] })
  tab = open_with(Setup { ..there_and_back, boats })
  tab.resize(width, 800)
  tab.type("Time into the race", "578")
  expect tab.texts(css(labels)) == names.map(name => "{name} 100 m")
  expect overlapping_labels(tab) == 0
  expect not tab.overflows_horizontally(css(".chart-room, {labels}"))
}
