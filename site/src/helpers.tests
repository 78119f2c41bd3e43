// Steps that the page tests share.
import json
import test_tabs { BrowserTab, css, open_blank_tab }
import ./rules/setup { Setup }
import ./state { storage_key }

pub fn open_with(saved: Setup) -> BrowserTab {
  tab = open_blank_tab()
  tab.store(:local, storage_key, json.encode(saved))
  tab.visit("/")
  tab
}

// Presses at one place on the chart and moves to another, without letting go.
pub fn hold(tab: BrowserTab, from: (Int, Int), to: (Int, Int)) {
  tab.point_at(css("svg.chart"), F64(from.0), F64(from.1))
  tab.pointer_down()
  tab.point_at(css("svg.chart"), F64(to.0), F64(to.1))
}

pub fn drag(tab: BrowserTab, from: (Int, Int), to: (Int, Int)) {
  hold(tab, from, to)
  tab.pointer_up()
}

// The same as `drag`, with a finger.
pub fn slide(tab: BrowserTab, from: (Int, Int), to: (Int, Int)) {
  tab.finger_down(css("svg.chart"), F64(from.0), F64(from.1))
  tab.finger_move(css("svg.chart"), F64(to.0), F64(to.1))
  tab.finger_up()
}

// Where a piece is drawn, such as "500 150".
pub fn place_of(tab: BrowserTab, label: Str) -> Text {
  transform = tab.attribute(label, "transform") else panic("{label} isn't a piece")
  transform.replace("translate(", "").replace(")", "")
}

pub fn enter(tab: BrowserTab, label: Str, text: Str) {
  tab.type(label, text)
  tab.press("enter")
}
