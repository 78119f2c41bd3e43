// Follows an entry in a panel's field, from its first key until the page takes it. The browser has
// a history of all that was ever typed, and is only allowed to undo or redo that one entry.
import browser

// A boat's form keeps its own values until it's saved, so it's left to the browser.
const panel_field = ".panels input:not(dialog *)"

// `before` is what the field held. The typing `is_undone` if Ctrl+Z has just brought that back.
data Entry { before: Text, is_undone: Bool }

var entry: Entry? = none

// An entry begins only if an edit happens, as it doesn't for a Backspace with nothing to delete.
var text_before_edit = ""

// The listeners last as long as the element whose `on.mount` calls this.
pub fn listen() {
  document.on_beforeinput(event => prepare_for(event))
  document.on_input(event => note_input(event))
  document.on_change(event => end_entry(event))
  document.on_focusin(event => end_entry(event))

  // The browser reports no change for an entry that's what the field held.
  document.on_keydown(event => {
    if event.key == "Enter" and field_of(event)?.value == @entry?.before { forget() }
  })
}

// Whether there's typing for the browser to undo, or to redo.
pub fn has_history(is_redo: Bool) -> Bool {
  @entry is some(entry) and (is_redo or not entry.is_undone)
}

pub fn forget() { @entry = none }

fn field_of(event: Event) -> HTMLInputElement? {
  field = try event.target?.as<HTMLInputElement>()
  if field.matches(panel_field) { field } else { none }
}

fn prepare_for(event: InputEvent) {
  field = field_of(event) else return
  if event.input_type.starts_with("history") {
    is_allowed = field.matches(":focus") and has_history(event.input_type == "historyRedo")
    if not is_allowed { event.prevent_default() }
  }

  @text_before_edit = field.value
}

fn note_input(event: Event) {
  field = field_of(event) else return
  before = @entry?.before else @text_before_edit
  is_undone = event.as<InputEvent>()?.input_type == "historyUndo" and field.value == before
  @entry = Entry { before, is_undone }

  // Otherwise it could stay marked as refusing, since there's now no change to take.
  if field.value == before { field.set_custom_validity("") }
}

// An entry that's refused is still being typed.
fn end_entry(event: Event) {
  if field_of(event) is some(field) and not field.validity.valid { return }
  forget()
}
