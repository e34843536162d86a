import test_tabs { BrowserTab, css, open_blank_tab, wait }
import ../pages { enter, open_oblong, open_plan }
import ../rules/helpers { oblong, route_through }
import ../rules/vector { Vector }

with test_tabs

// A transform begins "translate(X Y)".
fn place(tab: BrowserTab, selector: Str) -> Vector {
  transform = tab.attribute(css(selector), "transform") else panic("it has no transform")
  (x, y) = transform.cut(')').0.replace("translate(", "").cut(' ')
  Vector { x: x.to_float() else panic("no x"), y: y?.to_float() else panic("no y") }
}

fn is_about(found: Vector, x: F64, y: F64) -> Bool { (found - Vector { x, y }).length() < 25.0 }

test "plates leave the kitchen at the belt's speed, a pitch apart" {
  tab = open_oblong()
  expect tab.count(css(".plate")) == 66
  expect is_about(place(tab, ".marked"), 2000.0, 2000.0)
  wait(5s)
  expect is_about(place(tab, ".marked"), 2400.0, 2000.0)
  gap = place(tab, ".plate:nth-of-type(1)") - place(tab, ".plate:nth-of-type(2)")
  expect gap.x.is_near(228.6, 0.11) and gap.y == 0.0
}

test "reversing the belt starts the plates again from the kitchen's other side" {
  tab = open_oblong()
  wait(2s)
  tab.type("Direction", "Anticlockwise")
  wait(1s)
  expect is_about(place(tab, ".marked"), 2080.0, 4000.0)
}

test "Pause holds the plates, and a faster pace starts them again" {
  tab = open_oblong()
  tab.click("Pause")
  wait(2s)
  expect is_about(place(tab, ".marked"), 2000.0, 2000.0)
  tab.click("5×")
  wait(2s)
  expect is_about(place(tab, ".marked"), 2800.0, 2000.0) and tab.is_visible("Pause")
}

test "the marked plate counts its laps, and is replaced after the last" {
  tab = open_oblong()
  tab.set_frame_rate(5)
  enter(tab, "Fresh for", "7")
  tab.click("25×")
  wait(9s)
  expect tab.has_text(css("#marked-plate"), "Marked plate: 3:")
    and tab.has_text(css("#marked-plate"), "lap 2 of 2")
  wait(7s)
  expect tab.has_text(css("#marked-plate"), "Marked plate: 0:")
    and tab.has_text(css("#marked-plate"), "lap 1 of 2")
}

test "the largest room still shows every plate" {
  var plan = oblong()
  (plan.room.width, plan.room.depth) = (20_000, 20_000)
  plan.route = route_through([(1000, 1500), (18_500, 1500), (18_500, 18_500), (1000, 18_500)])

  // That's 68,141.6 mm as drawn, which is 894 links, with a plate on every second.
  plan.belt.plate = 140
  expect open_plan(plan).count(css(".plate")) == 447
}

test "a rejected belt carries no plates" {
  tab = open_oblong()
  enter(tab, "Room depth", "4000")
  expect tab.count(css(".plate")) == 0 and tab.is_visible("The belt is stopped.")
}

test "the belt starts paused for someone who has asked for less motion" {
  tab = open_blank_tab()
  tab.set_reduced_motion(true)
  tab.visit("/")
  expect tab.is_visible("Play")
}
