// Follows an entry in a panel's field, from its first key until the page takes it. undo_keys.stet
// and lost_clicks.stet both go by this.
import browser

// A boat's form keeps its own values until it's saved, so it's left to the browser.
const panel_field = ".panels input:not(dialog *)"

// `before` is what the field held. The typing `is_undone` if Ctrl+Z has just brought that back.
data Typing { before: Text, is_undone: Bool }

var in_hand: Typing? = none

// An entry begins only if an edit happens, as it doesn't for a Backspace with nothing to delete.
var text_before_edit = ""

// The listeners last as long as the element whose `on.mount` calls this.
pub fn listen() {
  document.on_beforeinput(event => note_text(event))
  document.on_input(event => note_input(event))
  document.on_change(event => end_entry(event))
  document.on_focusin(event => end_entry(event))

  // The browser reports no change for an entry that's what the field held.
  document.on_keydown(event => {
    if event.key == "Enter" and field_of(event)?.value == @in_hand?.before { forget() }
  })
}

pub fn is_in_hand() -> Bool { @in_hand is not none }
pub fn is_all_undone() -> Bool { @in_hand?.is_undone else false }

pub fn forget() { @in_hand = none }

// An entry is taken when the focus leaves its field. A mouse moves the focus as it presses, but a
// finger or a pen that drags doesn't, so whatever can be dragged calls this.
pub fn finish_for(press: PointerEvent) {
  if press.touch or press.pen { document.query_selector("{panel_field}:focus")?.blur() }
}

// The panel's field that the event happened in, if it did.
pub fn field_of(event: Event) -> HTMLInputElement? {
  field = try event.target?.as<HTMLInputElement>()
  if field.matches(panel_field) { field } else { none }
}

fn note_text(event: Event) {
  if field_of(event) is some(field) { @text_before_edit = field.value }
}

fn note_input(event: Event) {
  field = field_of(event) else return
  before = @in_hand?.before else @text_before_edit
  is_undone = event.as<InputEvent>()?.input_type == "historyUndo" and field.value == before
  @in_hand = Typing { before, is_undone }

  // Otherwise it could stay marked as refusing, since there's now no change to take.
  if field.value == before { field.set_custom_validity("") }
}

// An entry that's refused is still being typed.
fn end_entry(event: Event) {
  if field_of(event) is some(field) and not field.validity.valid { return }
  forget()
}
