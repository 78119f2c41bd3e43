// The example as a pursuit. Lists are for Dana, Marcus, Priya and Tom.
import test_tabs { BrowserTab, css, open_blank_tab, open_tab }
import ../state { storage_key }

with test_tabs

const tick_box = "Pursuit start"

// The example, as the page saved it before it had pursuits.
const saved_earlier: [u8] = embed "saved_without_pursuit.json"

fn verdict(tab: BrowserTab) -> Text { tab.texts(css(".verdict h2")).join("") }

test "the example has one start, both as it first opens and as it was saved earlier" {
  tab = open_blank_tab()
  if each(false, true) { tab.store(:local, storage_key, saved_earlier.utf8_lossy()) }
  tab.visit("/")
  tab.click("Fleet")
  expect tab.count(css(".alert")) == 0 and not tab.is_checked(tick_box)
  expect verdict(tab) == "Sail 2 laps"
}

test "the tick is saved, and can be undone" {
  tab = open_tab("/")
  tab.click("Fleet")
  tab.click(tick_box)
  tab.reload()
  tab.click("Fleet")
  expect tab.is_checked(tick_box)

  tab.click(tick_box)
  expect not tab.is_checked(tick_box)
  tab.click("Undo")
  expect tab.is_checked(tick_box)
}
