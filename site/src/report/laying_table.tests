import test_tabs { css }
import ../helpers { open_with, rows }
import ../rules/samples { there_and_back }

with test_tabs

test "the buoys are laid from the jetty, and follow a move" {
  tab = open_with(there_and_back)
  expect rows(tab, "laying")
    == ["Buoy A The jetty 090° 400 m 090°, 400 m", "Buoy B Buoy A 000° 400 m 045°, 566 m"]
  expect tab.has_text(css(".sheet-laying"), "set for 10 kn of wind from 000° and no current.")
  for _ in 0..12 { tab.press_in("Buoy B", "shift+left") }
  expect rows(tab, "laying")[1] == "Buoy B Buoy A 323° 500 m 014°, 412 m"
}
