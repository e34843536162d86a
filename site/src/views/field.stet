// The fields that measurements are typed in.
import browser
import fields
import format
import page
import widgets/toasts

// What a field offers, and what its refusals say. It has no step if it's for whole numbers.
pub data Limits { least: F64, most: F64, step: F64? }

// The limits that T's own `where` gives. If that isn't a range, the build stops.
pub const limits<T: fields.Fields>: Limits = limits_of(fields.shape<T>())

fn limits_of(shape: format.Shape) -> Limits {
  :checked(number, some(rule)) = shape else panic("the type has no limits")
  (least, most) = rule.bounds.cut_text(" to ")
  Limits {
    least: least.to_float() else panic("the type has no lower limit"),
    most: most?.to_float() else panic("the type has no upper limit"),
    step: if number is :decimal(places) { 1.0 / F64(10.pow(places)) } else { none },
  }
}

// Puts a label above a number, and its unit beside it. The caller's `value` and `on.change` go
// straight to the <input>, so that the value's own type decides what may be typed there.
pub view NumberField(label: Str, within: Limits, unit: Str = "mm", ...input) {
  var id = page.uuid()

  <label id="field-{@id}" class="field" on.change={warn_if_empty(label)}>
    <span>{label}</span>
    <span class="input">
      <input
        type="number"
        placeholder="Number"
        min={within.least}
        max={within.most}
        step={within.step}
        ...
      />
      <span class="muted" aria-hidden="true">" {unit}"</span>
    </span>
  </label>
}

fn warn_if_empty(label: Str) {
  // Only an empty field shows its placeholder. Stet says why it refuses any other entry.
  if page.exists(".field :placeholder-shown") {
    toasts.show("{label} can't be left empty, so it hasn't changed.", kind: :warning)
  }
}

// Enters what's typed in the field that has the focus, and leaves it. A mouse's press does this by
// itself, but a finger's doesn't. It returns once the page shows the result.
pub fn leave() {
  input = document.query_selector(".field input:focus") else return

  // Blurring would enter it too, but too late for Stet to say why an entry is refused.
  Window.report_change(input.closest(".field")?.id else panic("it's in no field"))
  await Window.wait_for(["change"])
  input.blur()
  await next_draw()
}
