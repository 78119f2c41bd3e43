import browser

// A label and a unit round a field for a number, which is its child.
pub view Field(label: Str, unit: Str, children: view()) {
  <label class="number-field">
    <span>"{label} "</span>
    <span class="input">children() <span>{unit}</span></span>
  </label>
}

// A button whose only child is an icon.
pub view IconButton(label: Str, children: view(), ...button) {
  <button class="ghost icon" aria-label={label} data-tip={label} ...>children()</button>
}

// What's typed in a field is taken when the focus leaves it. A mouse moves the focus as it presses,
// but a finger or a pen that drags doesn't.
pub fn finish_typing(press: PointerEvent) {
  if press.touch or press.pen { document.query_selector(".panels input:focus")?.blur() }
}
