// The frame round the floor plan. It hears every pointer first, and decides what each gesture does.
// No other file tells one pointer from another.
import browser
import page
import extra/gestures
import extra/zoomable { Zoomable }
import extra/zoomable/zoom { Extent, Zoom }
import ../editor
import ../rules/vector { Vector }
import ./field
import ./grip

// A press that moves by fewer pixels than this is a click.
const slop_pixels = 4.0

const most_zoom = 6.0

// A gesture lasts until all of its fingers have lifted.
type Gesture =
  | pan    // It began on no part, and is left to the Zoomable however many fingers join it.
  | drag   // It began on a part, and the Zoomable doesn't hear of it.
  | pinch  // It began as a drag, and another finger has joined it.

// The pointer that took hold of a part, and where that was on the floor.
data Hold { pointer: Int, from: Vector }

var gesture = Gesture.pan
var pointers = gestures.Pointers.new()
var last_hold: Hold? = none
var view_point = Zoom.new()

// Escape, Undo or any other change ends a drag, though its pointer is still down.
live hold = if editor.is_dragging { @last_hold } else { none }

pub view Viewport(children: view()) {
  <div
    class="viewport"
    class.pinched={@gesture == :pinch}
    on.mount={element.on_pointerdown(pressed => press(pressed, element), capture: true)}
    on.pointermove={follow(event)}
    on.pointerleave={grip.light_up(none)}
    on.pointerup={lift(event)}
    on.pointercancel={cancel(event)}
  >
    <Zoomable label="Zoom and pan" zoom={edit @view_point} fills={true} most={most_zoom}>
      children()
    </Zoomable>
  </div>
}

fn press(event: browser.PointerEvent, frame: Element) {
  if event.button != 0 { return }
  note_pointer(event, frame)
  is_first = @pointers.count() == 1
  pressed = if is_first { grip.under(event) } else { none }
  if is_first { begin_gesture(pressed) } else { join_gesture() }
  if @gesture != :pan { capture(event, pressed else frame) }
  take_hold(pressed, event.pointer_id, Vector { x: event.client_x, y: event.client_y })
}

fn begin_gesture(pressed: Element?) {
  @gesture = if pressed is none { :pan } else { :drag }
}

fn join_gesture() {
  if @gesture != :drag { return }
  @gesture = :pinch
  editor.cancel_drag()
}

// Otherwise the whole plan would pan as well, and a tap would give the focus to whatever is under
// it by then.
fn capture(event: browser.PointerEvent, element: Element) {
  event.stop_propagation()
  event.prevent_default()
  element.set_pointer_capture(event.pointer_id)
}

fn note_pointer(event: browser.PointerEvent, frame: Element) {
  // No other finger is down, even if one was never heard to lift.
  if event.is_primary { @pointers = gestures.Pointers.new() }

  corner = frame.get_bounding_client_rect()
  @pointers.press(PointerEvent {
    id: event.pointer_id,
    x: event.client_x - corner.x,
    y: event.client_y - corner.y,
    client_x: event.client_x,
    client_y: event.client_y,
    touch: event.pointer_type == "touch",
  })
}

action take_hold(pressed: Element?, pointer: Int, pixel: Vector) {
  overlap if running

  // This comes first, since choosing another part takes the field away.
  await field.leave()
  held = pressed else return
  if editor.is_dragging { return }
  held.focus(prevent_scroll: true)

  // Meanwhile the pointer may have lifted, or been joined by another.
  if held.has_pointer_capture(pointer) and @gesture == :drag and locate(pixel) is some((at, _)) {
    @last_hold = Hold { pointer, from: at }
    editor.grab(grip.part_of(held))
  }
}

// Where a point of the window is on the floor, and how many millimetres a pixel is at the present
// zoom.
fn locate(pixel: Vector) -> (Vector, F64)? {
  floor = try page.rect("#floor")
  if floor.width <= 0.0 { return none }
  scale = F64(editor.plan.room.width) / floor.width
  ((pixel - Vector { x: floor.x, y: floor.y }) * scale, scale)
}

fn follow(event: PointerEvent) {
  if not event.touch { light_up_under(event) }
  if @pointers.move(event) is some(motion) and @gesture == :pinch { zoom_by(motion, event) }
  if @hold is some(hold) and hold.pointer == event.id { drag_from(hold.from, event) }
}

fn light_up_under(event: PointerEvent) {
  moved = browser.event_of(event.handle)?.as<browser.PointerEvent>() else return
  grip.light_up(grip.under(moved).map(grip.part_of))
}

fn zoom_by(motion: gestures.Motion, event: PointerEvent) {
  picture = page.rect(".zoomable-fit") else return
  (across, down) = (Extent(event.width, picture.width), Extent(event.height, picture.height))
  @view_point.follow(motion, across, down, most_zoom)
}

fn drag_from(start: Vector, event: PointerEvent) {
  (at, scale) = locate(Vector { x: event.client_x, y: event.client_y }) else return
  editor.drag_by(at - start, grip.grid(event.shift), slop_pixels * scale)
}

fn lift(event: PointerEvent) {
  @pointers.lift(event)
  if @hold?.pointer == some(event.id) { editor.drop() }
}

fn cancel(event: PointerEvent) {
  @pointers.cancel(event)
  editor.cancel_drag()
}

// A tap on a part ends as a click on the floor, if what was typed has moved that part away.
pub fn click_floor() {
  if @gesture == :pan { editor.choose(none) }
}
