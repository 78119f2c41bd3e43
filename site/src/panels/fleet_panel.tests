import test_tabs { BrowserTab, css, open_tab }
import ../helpers { cells, open_panel, verdict, verdict_and_reason }
import ../rules/samples { there_and_back }

with test_tabs

test "a new boat's own figures decide its time" {
  tab = open_panel("Fleet", there_and_back)
  tab.click("Add a boat")
  tab.type("Sailor", " Ben ")
  tab.type("Boat", "Skiff")
  tab.type("Time limit afloat minutes", "30")
  tab.type("Lost in each turn seconds", "0")
  tab.type("Closest to the wind degrees", "60")
  for speed in ["At that angle", "Beam reach, 90°", "Broad reach, 135°", "Run, 180°"] {
    tab.type("{speed} knots", "4")
  }

  tab.click("Save")

  // Ben sails 800 m up and 400 m back at 4 knots, in 584 s. The margin makes that 11.7 minutes.
  expect tab.texts(css(".boat-row"))[1] == "Ben Skiff Up to 30 min, 60° to the wind"
  expect tab.texts(css(".limits li")) == ["Ann 25 of 60 min", "Ben 22 of 30 min"]
}

test "a boat's figures are still there when it's opened again" {
  tab = open_panel("Fleet", there_and_back)
  tab.click("Edit Ann")
  tab.click("Challenger")

  // The plot's edge is 6 knots, which this boat makes on a beam reach. On a run it makes 3.6.
  curve = tab.attribute(css(".polar .speeds"), "points") else ""
  expect curve.contains(" 88,") and curve.contains(" 0,52.8 ")
  tab.click("Save")
  tab.click("Edit Ann")
  speeds = ["At that angle", "Beam reach, 90°", "Broad reach, 135°", "Run, 180°"]
  expect speeds.map(speed => tab.value("{speed} knots")) == ["3.6", "6.0", "5.8", "3.6"]
  expect tab.value("Boat") == "Challenger" and tab.value("Time limit afloat minutes") == "60"
  expect tab.count(css(".boat-row")) == 1
}

test "a form with a mistake isn't saved, and Cancel leaves nothing behind" {
  tab = open_panel("Fleet", there_and_back)
  for (label, mistake) in [
    ("Sailor", " "),
    ("Closest to the wind degrees", "10"),
    ("Run, 180° knots", ""),
  ] {
    tab.click("Edit Ann")
    expect tab.value(label) != mistake
    tab.type(label, mistake)
    tab.click("Save")
    tab.click("Cancel")
  }

  expect tab.is_disabled("Undo")
}

test "a refused speed is forgotten once a ready-made boat has filled it in" {
  tab = open_panel("Fleet", there_and_back)
  tab.click("Edit Ann")
  tab.type("Run, 180° knots", each("", " ", "30"))
  tab.click("Save")
  tab.click("Challenger")
  tab.click("Save")
  expect tab.texts(css(".boat-row")) == ["Ann Challenger Up to 60 min, 53° to the wind"]
}

test "a sailor can sit out, or be removed and brought back" {
  tab = open_panel("Fleet", there_and_back)
  tab.click("Ann is racing")
  expect verdict(tab) == "Nobody is racing"
  tab.click("Remove Ann")
  expect tab.is_visible("There are no boats yet.")
  tab.click("Undo")
  expect tab.texts(css(".boat-row")) == ["Ann Test Sitting out"]
}

test "a sailor who sits out and comes back is still one sailor" {
  tab = open_panel("Fleet", there_and_back)
  for _ in 0..2 { tab.click("Ann is racing") }
  expect tab.texts(css(".boat-row")) == ["Ann Test Up to 60 min, 45° to the wind"]
}

test "a shorter limit cuts the laps, and changes nobody else's" {
  tab = open_tab("/")
  expect verdict(tab) == "Sail 2 laps"
  tab.click("Fleet")
  tab.click("Edit Priya")
  tab.type("Time limit afloat minutes", "30")
  tab.click("Save")
  expect verdict_and_reason(tab) == "Sail 1 lap One more would keep Priya out too long."

  tab.click("Remove Marcus")
  expect tab.texts(css(".boat-row")) == [
    "Dana Hansa 303 Up to 60 min, 50° to the wind",
    "Priya Martin 16 Up to 30 min, 43° to the wind",
    "Tom Challenger Up to 75 min, 53° to the wind",
  ]
}

test "a new closest angle changes the headings" {
  tab = open_panel("Fleet", there_and_back)
  tab.click("Edit Ann")
  tab.type("Closest to the wind degrees", "55")
  tab.click("Save")
  expect cells(tab, "legs")[3..5] == ["305° and 055°", "55°"]
}

// Opens Dana's form in one tab, lets a second tab act, and then saves a limit of 50 minutes.
fn save_dana_after(meanwhile: fn(BrowserTab)) -> BrowserTab {
  (tab, other) = (open_tab("/"), open_tab("/"))
  tab.click("Fleet")
  tab.click("Edit Dana")
  tab.type("Time limit afloat minutes", "50")
  other.click("Fleet")
  meanwhile(other)
  tab.click("Save")
  tab
}

fn limits(tab: BrowserTab) -> List<Text> {
  (names, notes) = (tab.texts(css(".boat-row strong")), tab.texts(css(".boat-row small")))
  List.filled_by(names.size, index => "{names[index]} {notes[index].words().list()[2]}")
}

test "a form that was left open doesn't replace a sailor that another tab has added" {
  tab = save_dana_after(other => {
    other.click("Remove Dana")
    other.click("Add a boat")
    other.type("Sailor", "Eve")
    other.type("Time limit afloat minutes", "30")
    other.click("Save")
  })

  expect limits(tab) == ["Marcus 45", "Priya 60", "Tom 75", "Eve 30", "Dana 50"]
}

test "a form that was left open doesn't undo a limit that another tab has cut" {
  tab = save_dana_after(other => {
    other.click("Edit Dana")
    other.type("Time limit afloat minutes", "30")
    other.click("Save")
  })

  expect limits(tab) == ["Dana 30", "Marcus 45", "Priya 60", "Tom 75", "Dana 50"]
  expect tab.has_text(css(".toast"), "Another tab changed or removed Dana's boat")
}

test "a form is still saved if another tab has removed its boat" {
  tab = save_dana_after(other => other.click("Remove Dana"))
  expect limits(tab) == ["Marcus 45", "Priya 60", "Tom 75", "Dana 50"]
}

test "a form replaces its boat as usual if another tab has changed only someone else's" {
  tab = save_dana_after(other => other.click("Remove Tom"))
  expect limits(tab) == ["Dana 50", "Marcus 45", "Priya 60"] and tab.count(css(".toast")) == 0
}
