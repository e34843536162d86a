// How the page tests work the floor plan with a mouse or with fingers.
import test_tabs { BrowserTab, css }
import ../rules/vector { Vector }

// A place on the floor, in millimetres from the west and north walls.
type Place = (Int, Int)

pub fn point_at(tab: BrowserTab, at: Place) { tab.point_at(css("#plan"), F64(at.0), F64(at.1)) }

// Drags with the mouse, and doesn't let go.
pub fn hold(tab: BrowserTab, from: Place, to: Place) {
  point_at(tab, from)
  tab.pointer_down()
  point_at(tab, ((from.0 + to.0) / 2, (from.1 + to.1) / 2))
  point_at(tab, to)
}

pub fn drag(tab: BrowserTab, from: Place, to: Place) {
  hold(tab, from, to)
  tab.pointer_up()
}

pub fn touch(tab: BrowserTab, at: Place, finger: Int = 1) {
  tab.finger_down(css("#plan"), F64(at.0), F64(at.1), finger: finger)
}

pub fn slide(tab: BrowserTab, to: Place, finger: Int = 1) {
  tab.finger_move(css("#plan"), F64(to.0), F64(to.1), finger: finger)
}

pub fn tap(tab: BrowserTab, at: Place) {
  touch(tab, at)
  tab.finger_up()
}

pub fn swipe(tab: BrowserTab, from: Place, to: Place) {
  touch(tab, from)
  slide(tab, to)
  tab.finger_up()
}

// The rest go by pixels of the viewport, which stay put as the plan is zoomed or resized.
pub fn middle_pixel(tab: BrowserTab, selector: Str) -> Vector {
  (box, frame) = (tab.bounding_boxes(css(selector))[0], tab.bounding_box(css(".viewport")))
  Vector { x: box.x + box.width / 2.0 - frame.x, y: box.y + box.height / 2.0 - frame.y }
}

pub fn point_at_pixel(tab: BrowserTab, at: Vector) { tab.point_at(css(".viewport"), at.x, at.y) }

pub fn touch_pixel(tab: BrowserTab, at: Vector, finger: Int = 1) {
  tab.finger_down(css(".viewport"), at.x, at.y, finger: finger)
}

pub fn slide_to_pixel(tab: BrowserTab, to: Vector, finger: Int = 1) {
  tab.finger_move(css(".viewport"), to.x, to.y, finger: finger)
}
