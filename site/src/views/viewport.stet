// The frame round the floor plan. It hears every pointer, and drags the part that's pressed. Other
// presses are left to the Zoomable inside it.
import browser
import page
import extra/zoomable { Zoomable }
import ../editor
import ../rules/edits { Part }
import ../rules/vector { Vector }
import ./field
import ./grip

// A press that moves by fewer pixels than this is a click.
const slop_pixels = 4.0

// Whether the latest press was on a part.
var is_on_part = false

pub view Viewport(children: view()) {
  <div
    class="viewport"
    on.mount={element.on_pointerdown(pressed => press(pressed), capture: true)}
    on.pointermove={follow(event)}
    on.pointerleave={grip.light_up(none)}
    on.pointerup={editor.drop(event.id)}
    on.pointercancel={editor.cancel_drag()}
  >
    <Zoomable label="Zoom and pan" fills={true} most={6.0}>children()</Zoomable>
  </div>
}

fn press(event: browser.PointerEvent) {
  if event.button != 0 { return }
  pressed = grip.under(event)
  @is_on_part = pressed is not none
  if pressed is some(held) {
    // Otherwise the whole plan would pan as well, and a tap would give the focus to whatever is
    // under it by then.
    event.stop_propagation()
    event.prevent_default()
    held.set_pointer_capture(event.pointer_id)
  }

  take_hold(pressed, event.pointer_id, Vector { x: event.client_x, y: event.client_y })
}

action take_hold(pressed: Element?, pointer: Int, pixel: Vector) {
  overlap if running

  // This comes first, since choosing another part takes the field away.
  await field.leave()
  held = pressed else return
  if editor.is_dragging { return }
  held.focus(prevent_scroll: true)

  // The pointer may have lifted meanwhile.
  if held.has_pointer_capture(pointer) and locate(pixel) is some((at, _)) {
    editor.grab(grip.part_of(held), pointer, at)
  }
}

// Where a point of the window is on the floor, and how many millimetres a pixel is at the present
// zoom.
fn locate(pixel: Vector) -> (Vector, F64)? {
  floor = try page.rect("#floor")
  if floor.width <= 0.0 { return none }
  scale = F64(editor.plan.room.width) / floor.width
  ((pixel - Vector { x: floor.x, y: floor.y }) * scale, scale)
}

fn follow(event: PointerEvent) {
  if not event.touch and browser.event_of(event.handle)?.as<browser.PointerEvent>() is some(moved) {
    grip.light_up(grip.under(moved).map(grip.part_of))
  }

  pixel = Vector { x: event.client_x, y: event.client_y }
  if editor.is_dragging and locate(pixel) is some((at, scale)) {
    editor.drag_to(event.id, at, grip.grid(event.shift), slop_pixels * scale)
  }
}

// A tap on a part ends as a click on the floor, if what was typed has moved that part away.
pub fn click_floor() {
  if not @is_on_part { editor.choose(none) }
}
