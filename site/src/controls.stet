import browser
import fields

// A label and a unit round a field for a number, which is its child.
pub view Field(label: Str, unit: Str, allowed: Str, children: view()) {
  <label class="number-field">
    <span>"{label} "</span>
    <InputBox allowed={allowed}>children() <span>{unit}</span></InputBox>
  </label>
}

// The box round a field, which says what's `allowed` when the field refuses an entry. The field's
// type decides that, but would only say "This isn't valid."
pub view InputBox(allowed: Str, children: view()) {
  fn reword_refusal(event: EventHandle) {
    field = browser.event_of(event)?.target?.as<HTMLInputElement>() else return
    if field.value.is_blank() or not field.validity.valid { field.set_custom_validity(allowed) }
  }

  <span
    class="input"
    on.input={reword_refusal(event.handle)}
    on.change={reword_refusal(event.handle)}
  >
    children()
  </span>
}

// What a field for a T says when it refuses an entry. The range comes from T's own `where`, so the
// two can't disagree.
pub const range_of<T: fields.Fields>: Text = match fields.shape<T>() {
  :checked(:int, some(rule)) => "Enter a whole number from {rule.bounds}."
  :checked(:decimal(1), some(rule)) =>
    "Enter a number from {rule.bounds} in tenths.".replace(".0 ", " ")
  else => panic("a field takes a range of whole numbers or of tenths")
}

// A button whose only child is an icon.
pub view IconButton(label: Str, children: view(), ...button) {
  <button class="ghost icon" aria-label={label} data-tip={label} ...>children()</button>
}
