// Who gets Ctrl+Z and Ctrl+Shift+Z.
// - In a boat's form the browser does, since a key never leaves a dialog.
// - In a panel's field the browser does too, but only to undo or redo the entry in hand.
// - Otherwise the page does, and they act as its Undo and Redo buttons.
import browser
import widgets/shortcuts
import ./state
import ./typing

type Step = undo | redo

// The listener lasts as long as the element whose `on.mount` calls this.
pub fn listen() {
  document.on_beforeinput(event => keep_browser_to_the_entry(event))
}

pub fn press(event: KeyEvent) {
  keys = shortcuts.keys_of(event) else return
  step: Step = match keys {
    "mod+z" => :undo
    "mod+shift+z" => :redo
    else => return
  }

  if event.in_text_field and is_for_the_browser(step) { return }
  event.prevent_default()
  typing.forget()
  match step {
    :undo => state.undo()
    :redo => state.redo()
  }
}

// Once all of an entry is undone it can still be redone, but the next undo is the page's.
fn is_for_the_browser(step: Step) -> Bool {
  typing.is_in_hand() and (step == :redo or not typing.is_all_undone())
}

// The browser has a history of all that was ever typed, and other ways into it, such as Ctrl+Y and
// its menus. Any of that but the entry in hand would leave a field showing a value that isn't used.
fn keep_browser_to_the_entry(event: InputEvent) {
  field = typing.field_of(event) else return
  step: Step = match event.input_type {
    "historyUndo" => :undo
    "historyRedo" => :redo
    else => return
  }

  if not (field.matches(":focus") and is_for_the_browser(step)) { event.prevent_default() }
}
