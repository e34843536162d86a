// Makes part of the floor plan movable, by a pointer or the arrow keys.
import page
import ../editor
import ../rules/edits { Part }
import ../rules/vector { Vector }

// A press that moves by fewer pixels than this is a click.
const slop_pixels = 4.0

// Things move in steps of 50 mm, or of 10 mm while Shift is held.
fn grid(is_fine: Bool) -> Int {
  if is_fine { 10 } else { 50 }
}

pub view Grip(part: Part, children: view(), ...g) {
  <g
    class="grip"
    class.chosen={editor.chosen == some(part)}
    role="button"
    tabindex="0"
    on.focus={editor.choose(part)}
    on.pointerdown={grab(part, event)}
    on.pointermove={follow(event)}
    on.pointerup={editor.drop(event.id)}
    on.pointercancel={editor.cancel_drag()}
    on.keydown={press(part, event)}
    ...
  >
    children()
  </g>
}

// Where the pointer is on the floor, and how many millimetres a pixel is at the present zoom.
fn locate(event: PointerEvent) -> (Vector, F64)? {
  floor = try page.rect("#floor")
  if floor.width <= 0.0 { return none }
  scale = F64(editor.plan.room.width) / floor.width
  (Vector { x: event.client_x - floor.x, y: event.client_y - floor.y } * scale, scale)
}

fn grab(part: Part, event: PointerEvent) {
  if event.button != 0 { return }

  // Otherwise the whole plan would pan as well.
  event.stop_propagation()
  if locate(event) is some((at, _)) { editor.grab(part, event.id, at) }
}

fn follow(event: PointerEvent) {
  if editor.is_dragging and locate(event) is some((at, scale)) {
    editor.drag_to(event.id, at, grid(event.shift), slop_pixels * scale)
  }
}

// Tab can't get to the inspector, since it would choose every later part on the way.
fn inspect(part: Part, event: KeyEvent) {
  event.prevent_default()
  editor.choose(part)
  Window.focus("inspector")
}

fn press(part: Part, event: KeyEvent) {
  if event.ctrl or event.meta or event.alt { return }
  if event.key is "Enter" | " " { return inspect(part, event) }
  direction = match event.key {
    "ArrowLeft" => Vector { x: -1.0 }
    "ArrowRight" => Vector { x: 1.0 }
    "ArrowUp" => Vector { y: -1.0 }
    "ArrowDown" => Vector { y: 1.0 }
    else => return
  }

  event.prevent_default()
  event.stop_propagation()
  editor.nudge(part, direction * F64(grid(event.shift)))
}
