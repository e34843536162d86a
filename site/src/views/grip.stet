// Makes part of the floor plan movable, by the arrow keys or by a pointer in the Viewport.
import browser
import json
import ../editor
import ../rules/edits { Part }
import ../rules/vector { Vector }

// Things move in steps of 50 mm, or of 10 mm while Shift is held.
pub fn grid(is_fine: Bool) -> Int {
  if is_fine { 10 } else { 50 }
}

// The part that the mouse would take. :hover can't say, since it goes by the unseen rims.
var pointed_at: Part? = none

pub fn light_up(part: Part?) { @pointed_at = part }

pub view Grip(part: Part, children: view(), ...g) {
  <g
    class="grip"
    class.chosen={editor.chosen == some(part)}
    class.pointed-at={@pointed_at == some(part)}
    data-part={json.encode(part)}
    role="button"
    tabindex="0"
    on.focus={editor.choose(part)}
    on.keydown={follow_key(part, event)}
    ...
  >
    children()
  </g>
}

// How something that's drawn takes a press, which its markup says with `data-hit`.
pub type Hit =
  | rim    // It's unseen, and catches a near miss of its Grip.
  | shape  // It's seen, so no rim over it catches a press there. It needn't be in a Grip.

fn is_hit_as(element: Element, hit: Hit) -> Bool { element.get_attribute("data-hit") == hit.name }

// The Grip that a pointer is on. That's the one whose shape is on top there, or else whose rim is.
pub fn under(event: browser.PointerEvent) -> Element? {
  target = try event.target?.as<Element>()
  if is_hit_as(target, :rim) {
    stack = document.elements_from_point(event.client_x, event.client_y)
    top_shape = stack.first_where(element => is_hit_as(element, :shape))
    if top_shape?.closest(".grip") is some(drawn) { return drawn }
  }

  target.closest(".grip")
}

// The part that a Grip's element stands for.
pub fn part_of(element: Element) -> Part {
  json.try_decode<Part>(element.get_attribute("data-part") else "") else panic("it isn't a grip")
}

// Tab can't get to the inspector, since it would choose every later part on the way.
fn inspect(part: Part, event: KeyEvent) {
  event.prevent_default()
  editor.choose(part)
  Window.focus("inspector")
}

fn follow_key(part: Part, event: KeyEvent) {
  if event.ctrl or event.meta or event.alt { return }
  if event.key is "Enter" | " " { return inspect(part, event) }
  direction = match event.key {
    "ArrowLeft" => Vector { x: -1.0 }
    "ArrowRight" => Vector { x: 1.0 }
    "ArrowUp" => Vector { y: -1.0 }
    "ArrowDown" => Vector { y: 1.0 }
    else => return
  }

  event.prevent_default()
  event.stop_propagation()
  editor.nudge(part, direction * F64(grid(event.shift)))
}
