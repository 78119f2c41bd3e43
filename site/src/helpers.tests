// What the page tests share: ways to open the page, to act on it and to read it back.
import json
import test_tabs { BrowserTab, css, open_blank_tab }
import ./rules/setup { Setup }
import ./state { storage_key }

// Opens the page as if an earlier visit had saved this, which needn't be a setup that it can read.
pub fn open_saved(text: Str) -> BrowserTab {
  tab = open_blank_tab()
  tab.store(:local, storage_key, text)
  tab.visit("/")
  tab
}

pub fn open_with(saved: Setup) -> BrowserTab { open_saved(json.encode(saved)) }

pub fn open_panel(panel: Str, saved: Setup) -> BrowserTab {
  tab = open_with(saved)
  tab.click(panel)
  tab
}

// Presses at one place on the chart and moves to another, without letting go.
pub fn hold(tab: BrowserTab, from: (Int, Int), to: (Int, Int)) {
  tab.point_at(css("svg.chart"), F64(from.0), F64(from.1))
  tab.pointer_down()
  tab.point_at(css("svg.chart"), F64(to.0), F64(to.1))
}

pub fn drag(tab: BrowserTab, from: (Int, Int), to: (Int, Int)) {
  hold(tab, from, to)
  tab.pointer_up()
}

// The same as `drag`, with a finger.
pub fn slide(tab: BrowserTab, from: (Int, Int), to: (Int, Int)) {
  tab.finger_down(css("svg.chart"), F64(from.0), F64(from.1))
  tab.finger_move(css("svg.chart"), F64(to.0), F64(to.1))
  tab.finger_up()
}

pub fn enter(tab: BrowserTab, label: Str, text: Str) {
  tab.type(label, text)
  tab.press("enter")
}

// Where a piece is drawn, such as "500 150".
pub fn place_of(tab: BrowserTab, label: Str) -> Text {
  transform = tab.attribute(label, "transform") else panic("{label} isn't a piece")
  transform.replace("translate(", "").replace(")", "")
}

// Such as "Sail 2 laps".
pub fn verdict(tab: BrowserTab) -> Text { only_text(tab, ".verdict h2") }

pub fn verdict_and_reason(tab: BrowserTab) -> Text { only_text(tab, ".verdict [role=status]") }

// A sentence for each leg that's flagged.
pub fn flags(tab: BrowserTab) -> List<Text> { tab.texts(css(".check-shallows.tone-danger p")) }

// `sheet` names a table, and is "times", "trips", "laying" or "legs".
pub fn rows(tab: BrowserTab, sheet: Str) -> List<Text> { tab.texts(css(".sheet-{sheet} tbody tr")) }

// The first column is number 1.
pub fn column(tab: BrowserTab, sheet: Str, number: Int) -> List<Text> {
  tab.texts(css(".sheet-{sheet} tbody td:nth-child({number})"))
}

// Every cell of the table, row by row.
pub fn cells(tab: BrowserTab, sheet: Str) -> List<Text> {
  tab.texts(css(".sheet-{sheet} tbody td"))
}

fn only_text(tab: BrowserTab, selector: Str) -> Text {
  [text] = tab.texts(css(selector)) else panic("{selector} should match just once")
  text
}
