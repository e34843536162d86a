import page
import widgets/toasts

// Puts a label above a field, and its unit beside it. The caller draws the <input>, so that the
// value's own type decides what may be typed there. It needs a placeholder, which is how an empty
// one is found.
pub view Field(label: Str, unit: Str = "mm", children: view()) {
  <label class="field" on.change={warn_if_empty(label)}>
    <span>{label}</span>
    <span class="input">children() <span class="muted" aria-hidden="true">" {unit}"</span></span>
  </label>
}

// Stet says why it refuses any other entry.
fn warn_if_empty(label: Str) {
  if page.exists(".field :placeholder-shown") {
    toasts.show("{label} can't be left empty, so it hasn't changed.", kind: :warning)
  }
}
