// A label and a unit round a field for a number, which is its child.
pub view Field(label: Str, unit: Str, children: view()) {
  <label class="number-field">
    <span>{label}</span>
    <span class="input">children() <span>{unit}</span></span>
  </label>
}
