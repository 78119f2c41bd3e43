import test_tabs { BrowserTab, css, open_tab, wait }
import ./helpers { enter }
import ./state { storage_key }

with test_tabs

// The page has time to redraw while the button is down, as it has in a person's click.
fn click_slowly(tab: BrowserTab, target: Str) {
  tab.hover(target)
  tab.pointer_down()
  wait(100ms)
  tab.pointer_up()
}

fn open_on_a_laptop(panel: Str) -> BrowserTab {
  tab = open_tab("/")
  tab.resize(1366, 768)
  tab.click(panel)
  tab
}

test "a click on a tab takes the entry and opens the tab, though the entry moves it" {
  tab = open_on_a_laptop("Weather")
  tab.type("Wind from degrees", "270")
  click_slowly(tab, "Course")
  expect tab.texts(css(".wind-label")) == ["Wind W, 9 kn"]
  expect tab.texts(css("[role=tab][aria-selected=true]")) == ["Course"] and tab.is_focused("Course")
}

test "a click or a tap on a button takes the entry and then acts once, though the entry moves it" {
  is_touch = each(false, true)
  spread = "Spread of Mussel Bar in meters"
  tab = open_on_a_laptop("Bay")
  tab.type(spread, "150")
  if is_touch { tab.tap("Mark shallows") } else { click_slowly(tab, "Mark shallows") }
  expect tab.value(spread) == "150" and tab.count(css(".shoal")) == 4
  tab.click("Undo")
  expect tab.value(spread) == "150" and tab.count(css(".shoal")) == 3
}

test "a press that slides off its button takes the entry, and does nothing else" {
  tab = open_on_a_laptop("Weather")
  tab.type("Wind from degrees", "270")
  tab.hover("Course")
  tab.pointer_down()
  tab.point_at(css(".masthead h1"), 5.0, 5.0)
  tab.pointer_up()
  expect tab.texts(css(".wind-label")) == ["Wind W, 9 kn"]
  expect tab.texts(css("[role=tab][aria-selected=true]")) == ["Weather"]
}

test "a click after an entry that's refused acts, and the refusal is still told" {
  tab = open_on_a_laptop("Weather")
  tab.type("Wind from degrees", "999")
  click_slowly(tab, "Course")
  expect tab.texts(css("[role=tab][aria-selected=true]")) == ["Course"]
  expect tab.has_text(css("body"), "Wind from degrees: Enter a whole number from 0 to 360.")
}

// The screen writes a button as `[Bay]`, `[Bay, on]` or `[Redo, disabled]`. It lists the chart's
// pieces among them, but those act as they're pressed.
fn buttons(tab: BrowserTab) -> List<Text> {
  screen = tab.screen().lines().filter(line => not line.starts_with("(Chart of the bay)")).join(" ")
  written = screen.split('[').list()[1..].map(rest => Text(rest.cut(']').0))
  written.filter(it => not it.ends_with(", disabled")).map(it => Text(it.cut_text(", on").0))
}

// In a narrow window, an entry that lengthens the checks moves the tables too.
fn with_an_entry_in_hand(browser: Str) -> BrowserTab {
  tab = open_tab("/", browser: browser)
  tab.resize(700, 3000)
  tab.click("Bay")
  enter(tab, "Spread of Heron Bank in meters", "29")
  tab.type("Spread of Mussel Bar in meters", "150")
  tab
}

test "every button does the same with an entry in hand as it does after Enter" {
  set_time_limit(240s)

  // The replay would run on in one tab while the other was clicked.
  for button in buttons(with_an_entry_in_hand("first")).filter(it => it != "Play the race") {
    (hasty, careful) = (with_an_entry_in_hand("1 {button}"), with_an_entry_in_hand("2 {button}"))
    careful.press("enter")
    for tab in [hasty, careful] { click_slowly(tab, button) }
    expect hasty.screen() == careful.screen()
    expect hasty.stored(:local, storage_key) == careful.stored(:local, storage_key)
    for tab in [hasty, careful] { tab.close() }
  }
}

test "a click on a field's label takes the entry and goes to that field, though the entry moves it" {
  tab = open_on_a_laptop("Weather")
  tab.type("Wind from degrees", "270")
  click_slowly(tab, css(".number-field > span", text: "Current speed"))
  expect tab.texts(css(".wind-label")) == ["Wind W, 9 kn"] and tab.is_focused("Current speed knots")
}
