// Follows an entry in a panel's field, from its first key until the page takes it. The browser has
// a history of all that was ever typed, and is only allowed to undo or redo that one entry. This
// also sees that a click which ends an entry isn't lost.
import browser

// A boat's form keeps its own values until it's saved, so it's left to the browser.
const panel_field = ".panels input:not(dialog *)"
const clickable = "button, label"

// `before` is what the field held. The typing `is_undone` if Ctrl+Z has just brought that back.
data Entry { before: Text, is_undone: Bool }

var entry: Entry? = none

// An entry begins only if an edit happens, as it doesn't for a Backspace with nothing to delete.
var text_before_edit = ""

// A button or a label that was pressed with an entry in hand, and where it was then.
data Press { control: Element, box: DOMRect }

var press: Press? = none

// The listeners last as long as the element whose `on.mount` calls this.
pub fn listen() {
  document.on_beforeinput(event => prepare_for(event))
  document.on_input(event => note_input(event))
  document.on_change(event => end_entry(event))
  document.on_focusin(event => end_entry(event))
  document.on_mousedown(event => note_press(event))
  document.on_mouseup(event => finish_press(event))

  // The browser reports no change for an entry that's what the field held.
  document.on_keydown(event => {
    if event.key == "Enter" and field_of(event)?.value == @entry?.before { forget() }
  })
}

// Whether there's typing for the browser to undo, or to redo.
pub fn has_history(is_redo: Bool) -> Bool {
  @entry is some(entry) and (is_redo or not entry.is_undone)
}

pub fn forget() { @entry = none }

fn field_of(event: Event) -> HTMLInputElement? {
  field = try event.target?.as<HTMLInputElement>()
  if field.matches(panel_field) { field } else { none }
}

fn prepare_for(event: InputEvent) {
  field = field_of(event) else return
  if event.input_type.starts_with("history") {
    is_allowed = field.matches(":focus") and has_history(event.input_type == "historyRedo")
    if not is_allowed { event.prevent_default() }
  }

  @text_before_edit = field.value
}

fn note_input(event: Event) {
  field = field_of(event) else return
  before = @entry?.before else @text_before_edit
  is_undone = event.as<InputEvent>()?.input_type == "historyUndo" and field.value == before
  @entry = Entry { before, is_undone }

  // Otherwise it could stay marked as refusing, since there's now no change to take.
  if field.value == before { field.set_custom_validity("") }
}

// An entry that's refused is still being typed.
fn end_entry(event: Event) {
  if field_of(event) is some(field) and not field.validity.valid { return }
  forget()
}

// A press takes the entry, which can move what was pressed from under the pointer. The browser
// would then drop the click. A tap comes here too.
fn note_press(event: MouseEvent) {
  @press = none
  target = event.target?.as<Element>() else return

  // A field acts on the press itself.
  if @entry is none or event.button != 0 or target.matches("input, select") { return }
  control = target.closest(clickable) else return
  @press = Press { control, box: control.get_bounding_client_rect() }
}

fn finish_press(event: MouseEvent) {
  Press { control, box } = @press.take() else return
  is_where_it_was =
    box.left <= event.client_x <= box.right and box.top <= event.client_y <= box.bottom
  is_still_on_it = control.contains(event.target?.as<Node>())
  if is_still_on_it or not is_where_it_was { return }

  // It isn't found if the entry has removed it.
  index = document.query_selector_all(clickable).find_where(other => other.is_same_node(control))
    else return
  Window.click_match(clickable, index)
}
