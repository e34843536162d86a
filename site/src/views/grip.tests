import test_tabs { css }
import ../pages { figure, open_oblong, open_plan, saved_plan, verdict }
import ../rules/helpers { oblong, route_through }
import ../rules/plan { Corner, Kitchen, Plan }
import ./pointers { drag, hold, point_at }

with test_tabs

test "a corner follows the pointer, and the whole drag is one step" {
  tab = open_oblong()
  hold(tab, (7000, 2000), (8000, 1500))
  expect figure(tab, "links")[0] != "199" and saved_plan(tab) == oblong()
  tab.pointer_up()
  expect saved_plan(tab).route.corners[1] == Corner { x: 8000, y: 1500, radius: 500 }
  tab.press("ctrl+z")
  expect saved_plan(tab) == oblong() and tab.is_disabled("Undo")
}

test "a straight moves sideways, and the chain gains whole links" {
  tab = open_oblong()
  drag(tab, (7000, 3000), (8000, 3300))

  // That's 17,141.6 mm as drawn, which is nearest to 225 links of 76.2 mm.
  expect figure(tab, "links") == ["225", "17,145 mm"]
}

test "dragging a bend's centre changes its radius" {
  tab = open_oblong()
  drag(tab, (6500, 2500), (6100, 2900))
  expect (saved_plan(tab).route.corners[1].radius - 900).abs() <= 10
}

test "either bend of a half circle can be reached, by choosing its corner" {
  var plan = oblong()
  for edit corner in plan.route.corners { corner.radius = 1000 }
  tab = open_plan(plan)
  tab.click("Corner B")
  drag(tab, (6000, 3000), (6400, 2600))
  corners = saved_plan(tab).route.corners
  expect (corners[1].radius - 600).abs() <= 10 and corners[2].radius == 1000
}

test "dragging the belt across itself or out of the kitchen gets it rejected" {
  tab = open_oblong()
  drag(tab, (7000, 2000), (4000, 5500))
  expect verdict(tab) == "Rejected. The belt crosses itself."
  tab.click("Undo")
  drag(tab, (1000, 3000), (2500, 3000))
  expect verdict(tab) == "Rejected. The belt misses the kitchen."
  drag(tab, (1500, 800), (3500, 800))
  expect saved_plan(tab).room.kitchen == Kitchen { x: 2000, y: 0, width: 2000, depth: 6000 }
  expect verdict(tab).starts_with("Accepted.")
}

test "Escape or Undo in the middle of a drag puts things back" {
  tab = open_oblong()
  hold(tab, (7000, 2000), (8000, 1500))
  tab.press(each("escape", "ctrl+z"))
  point_at(tab, (8500, 1500))
  tab.pointer_up()
  expect figure(tab, "links")[0] == "199" and saved_plan(tab) == oblong()
}

test "a click that wobbles moves nothing" {
  tab = open_oblong()
  drag(tab, (7000, 2000), (7030, 2000))
  expect tab.name_of(css(".chosen")) == "Corner B" and tab.is_disabled("Undo")
}

test "a corner still follows the pointer when the plan is zoomed in" {
  tab = open_oblong()
  tab.click("Zoom in")
  test_tabs.wait(1s)
  drag(tab, (7000, 2000), (6500, 2500))
  expect saved_plan(tab).route.corners[1] == Corner { x: 6500, y: 2500, radius: 500 }
}

test "a canceled touch is undone" {
  tab = open_oblong()
  tab.finger_down("Corner B", 12.0, 12.0)
  tab.finger_move("Corner B", 70.0, 12.0)
  expect figure(tab, "links")[0] != "199"
  tab.cancel_touch()
  expect figure(tab, "links")[0] == "199" and saved_plan(tab) == oblong()
}

test "the arrow keys move what has the focus, and Shift makes the step finer" {
  tab = open_oblong()
  tab.press_in("Corner B", "right")
  tab.press("shift+up")
  expect saved_plan(tab).route.corners[1] == Corner { x: 7050, y: 1990, radius: 500 }
}

test "a bend that was tightened to fit still widens when it's asked to" {
  // Both bends of the east end ask for 500 mm, and there's room for 300.
  ends = [(1000, 2000), (7000, 2000), (7000, 2600), (1000, 2600)]
  tab = open_plan(Plan { ..oblong(), route: route_through(ends, take_up: 3) })
  tab.focus("Bend B")
  expect tab.is_visible("It turns 90°, and only 300 mm fits.")

  // A step of 10 mm west is 5 mm of radius.
  tab.press("shift+left")
  expect tab.texts(css("#inspector .hint")) == ["It turns 90°, and only 305 mm fits."]
}
