// A press elsewhere takes the entry in hand, which can move what was pressed from under the
// pointer. The browser then drops the click, so this makes it again. A tap comes here too.
import browser
import ./typing

const clickable = "button, label"

// A button or a label that was pressed with an entry in hand, and where it was then.
data Press { control: Element, box: DOMRect }

var press: Press? = none

// The listeners last as long as the element whose `on.mount` calls this.
pub fn listen() {
  document.on_mousedown(event => note_press(event))
  document.on_mouseup(event => finish_press(event))
}

fn note_press(event: MouseEvent) {
  @press = none
  target = event.target?.as<Element>() else return

  // A field acts on the press itself.
  if not typing.is_in_hand() or event.button != 0 or target.matches("input, select") { return }
  control = target.closest(clickable) else return
  @press = Press { control, box: control.get_bounding_client_rect() }
}

fn finish_press(event: MouseEvent) {
  Press { control, box } = @press.take() else return
  is_where_it_was =
    box.left <= event.client_x <= box.right and box.top <= event.client_y <= box.bottom
  is_still_on_it = control.contains(event.target?.as<Node>())
  if is_where_it_was and not is_still_on_it { click(control) }
}

// The element's own `click` would have the page use one more port. Window is in use already, but it
// only clicks the nth match of a selector, and the entry may have changed which match this is.
fn click(control: Element) {
  // It isn't found if the entry has removed it.
  index = document.query_selector_all(clickable).find_where(other => other.is_same_node(control))
    else return
  Window.click_match(clickable, index)
}
