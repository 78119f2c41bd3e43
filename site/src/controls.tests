import test_tabs { BrowserTab, css }
import ./helpers { enter, open_panel }
import ./rules/geometry { point }
import ./rules/samples { there_and_back, with_rock }

with test_tabs

// Each panel's number fields, with the least and the most that they take.
table fields_of(panel: Str) -> List<(Str, Int, Int)> {
  "Weather" => [
    ("Wind from degrees", 0, 360),
    ("Wind speed knots", 0, 40),
    ("Current toward degrees", 0, 360),
    ("Current speed knots", 0, 6),
  ]
  "Safety"  => [
    ("Afloat outside the race minutes", 0, 120),
    ("Margin on estimates percent", 0, 100),
    ("Safety boat's range meters", 50, 2000),
    ("Safety boat's speed knots", 1, 40),
    ("Strongest wind for racing knots", 1, 40),
  ]
  "Bay"     => [("Spread of The Rock in meters", 5, 150)]
  else      => []
}

fn notices(tab: BrowserTab) -> List<Text> {
  tab.screen().lines().filter_map(line => line.strip_suffix(" [Dismiss]").map(it => Text(it)))
}

test "every number field in the panels refuses with its range and its step, and takes both ends" {
  set_time_limit(120s)
  panel = each("Weather", "Course", "Fleet", "Safety", "Bay")
  tab = open_panel(panel, with_rock(there_and_back, point(200, 350)))
  expect tab.count(css(".panel input[inputmode]")) == fields_of(panel).size

  for (field, least, most) in fields_of(panel) {
    (allowed, too_fine) = if field == "Current speed knots" {
      ("Enter a number from {least} to {most} in tenths.", "{least}.25")
    } else {
      ("Enter a whole number from {least} to {most}.", "{least}.5")
    }

    before = tab.value(field)
    for text in ["{least - 1}", "{most + 1}", too_fine, "lots"] {
      for key in ["tab", "enter"] {
        tab.type(field, text)
        tab.press(key)
        tab.press("tab")
        expect notices(tab) == ["{field}: {allowed}"] and tab.value(field) == before
        tab.click("Dismiss")
      }
    }

    // A field that's left empty has had no entry, and just goes back to what it was.
    tab.type(field, "")
    tab.press("tab")
    expect tab.value(field) == before and tab.count(css("input:invalid")) == 0

    for number in [least, most] {
      enter(tab, field, "{number}")

      // A direction of 360 is shown as 0.
      expect notices(tab).is_empty()
      expect tab.value(field).to_float() == F64(if number == 360 { 0 } else { number })
    }
  }
}
