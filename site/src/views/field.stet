import browser
import page
import widgets/toasts

// Whether `leave` is waiting for its field to be entered.
var is_entering = false

// Puts a label above a field, and its unit beside it. The caller draws the <input>, so that the
// value's own type decides what may be typed there. It needs a placeholder, which is how an empty
// one is found.
pub view Field(label: Str, unit: Str = "mm", children: view()) {
  var id = page.uuid()

  <label id="field-{@id}" class="field" on.change={note_entry(label)}>
    <span>{label}</span>
    <span class="input">children() <span class="muted" aria-hidden="true">" {unit}"</span></span>
  </label>
}

fn note_entry(label: Str) {
  @is_entering = false

  // Stet says why it refuses any other entry.
  if page.exists(".field :placeholder-shown") {
    toasts.show("{label} can't be left empty, so it hasn't changed.", kind: :warning)
  }
}

// Enters what's typed in the field that has the focus, and leaves it. A mouse's press does this by
// itself, but a finger's doesn't. It returns once the page shows the result.
pub fn leave() {
  input = document.query_selector(".field input:focus") else return

  // Blurring would enter it too, but too late for Stet to say why an entry is refused.
  @is_entering = true
  Window.report_change(input.closest(".field")?.id else panic("it's in no field"))
  await until not @is_entering
  input.blur()
  await next_draw()
}
