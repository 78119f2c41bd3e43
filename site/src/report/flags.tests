// A flag shows in four places, and each of them has to show it for every kind of hazard.
import test_tabs { BrowserTab, css }
import ../helpers { flags, open_with }
import ../rules/geometry { point }
import ../rules/samples { beat_at, there_and_back, with_a_beat_home, with_rock, with_west_coast }
import ../rules/setup { Buoy, Setup }

with test_tabs

// The legs that each part of the page marks.
data Marks { in_words: List<Text>, shaded: List<Text>, in_table: List<Text>, in_panel: List<Text> }

fn marks(tab: BrowserTab) -> Marks {
  tab.click("Course")
  Marks {
    in_words: flags(tab),
    shaded: shaded(tab, ".areas", ".buoy-row") + shaded(tab, ".trip-areas", ".trip-leg"),
    in_table: tab.texts(css(".sheet-legs td:has(.badge)")),
    in_panel: tab.texts(css(":is(.buoy-row, .trip-leg):has(.badge) strong")),
  }
}

// The panel's rows name the areas, which are drawn in the same order if there's just one waypoint.
fn shaded(tab: BrowserTab, areas: Str, rows: Str) -> List<Text> {
  names = tab.texts(css("{rows} strong"))
  List
    .filled_by(names.size, index => index)
    .filter(index => tab.count(css("{areas} > .flagged:nth-child({index + 1})")) == 1)
    .map(index => Text(names[index]))
}

fn only(leg: Str, hazard: Str) -> Marks {
  Marks {
    in_words: ["{leg} takes in {hazard}."],
    shaded: [leg],
    in_table: ["{leg} Shallows"],
    in_panel: [leg],
  }
}

const unmarked = Marks { in_words: [], shaded: [], in_table: [], in_panel: [] }

// The beat's area reaches west to 285.
test "a leg that takes in a shoal is marked everywhere, and a meter further off nowhere" {
  expect marks(open_with(with_rock(there_and_back, point(275, 350)))) == only("A → B", "The Rock")
  expect marks(open_with(with_rock(there_and_back, point(274, 350)))) == unmarked
}

test "a leg that takes in the shore's shallows is marked everywhere, and a meter further off nowhere" {
  expect marks(open_with(with_west_coast(there_and_back, 265))) == only("A → B", "the shore")
  expect marks(open_with(with_west_coast(there_and_back, 264))) == unmarked
}

test "a zigzag that leaves the chart is marked everywhere, and one that reaches its edge nowhere" {
  expect marks(open_with(beat_at(199))) == only("A → B", "water off the chart")
  expect marks(open_with(beat_at(200))) == unmarked
}

test "the leg that closes the lap is marked everywhere, with each of its hazards" {
  hemmed_in = with_rock(with_west_coast(beat_at(199), 10), point(100, 350))
  tab = open_with(Setup { ..hemmed_in, buoys: hemmed_in.buoys.reversed() })
  expect marks(tab) == only("A → B", "The Rock, the shore and water off the chart")
  expect tab.count(css(".area.flagged:last-child")) == 1
}

test "a trip's leg is marked everywhere for each kind of hazard, and a meter further off nowhere" {
  (leg, start, waypoint) = each(("A → 1", 550, 150), ("1 → A", 150, 550))
  beats = [500, 200, 199].map(x => Setup {
    ..with_a_beat_home,
    buoys: [Buoy { id: 0, at: point(x, start) }, Buoy { id: 1, at: point(700, start) }],
    waypoints: [point(x, waypoint)],
  })

  for (hazard, touching, clear) in [
    ("The Rock", with_rock(beats[0], point(275, 350)), with_rock(beats[0], point(274, 350))),
    ("the shore", with_west_coast(beats[0], 265), with_west_coast(beats[0], 264)),
    ("water off the chart", beats[2], beats[1]),
  ] {
    expect marks(open_with(touching)) == only(leg, hazard)
    expect marks(open_with(clear)) == unmarked
  }
}

test "a flag's badge doesn't cover the name of its leg" {
  tab = open_with(with_rock(there_and_back, point(275, 350)))
  name = tab.bounding_box(css(".sheet-legs span", text: "A → B"))
  expect not name.overlaps(tab.bounding_box(css(".sheet-legs .badge")))
}
