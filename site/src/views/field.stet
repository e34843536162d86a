// Puts a label above a field, and its unit beside it. The caller draws the <input>, so that the
// value's own type decides what may be typed there.
pub view Field(label: Str, unit: Str = "mm", children: view()) {
  <label class="field">
    <span>{label}</span>
    <span class="input">children() <span class="muted" aria-hidden="true">" {unit}"</span></span>
  </label>
}
