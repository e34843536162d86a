import test_tabs { BrowserTab, css }
import ../pages { enter, figure, figures, open_oblong, open_plan, saved_plan, verdict }
import ../rules/edits
import ../rules/helpers { box, oblong, stepped_box }
import ../rules/plan { Corner, Kitchen, Pillar }

with test_tabs

test "a tighter bend spreads the plates, and too tight a one is rejected" {
  tab = open_oblong()
  enter(tab, "Link length", "80")
  tab.focus("Corner C")

  // Two links make a chord of 152 mm on a radius of 145 mm.
  enter(tab, "Bend radius", "150")
  expect figure(tab, "spacing")[0] == "160 mm"
  enter(tab, "Bend radius", "140")
  expect figure(tab, "spacing")[0] == "240 mm"
  enter(tab, "Bend radius", "125")
  expect verdict(tab) == "Rejected. Bend C is tighter than the 126 mm that this belt can take."
}

test "a radius that doesn't fit is tightened, and the owner is told" {
  tab = open_oblong()
  tab.focus("Bend B")
  expect tab.is_visible("It turns 90°.")
  enter(tab, "Bend radius", "2000")

  // B wants all 2,000 mm of the east side and C wants 500, so each gets four fifths.
  expect tab.is_visible("It turns 90°, and only 1,600 mm fits.")
}

// The radii of D, E and F, as they're listed for the fitter.
fn radii_at_step(tab: BrowserTab) -> List<Text> {
  details = tab.texts(css("#pieces tbody td", showing: ", R "))
  details[3..6].map(detail => detail.replace("90° left, ", "").replace("90° right, ", ""))
}

test "a bend gets the room that its tightened neighbour leaves" {
  tab = open_plan(stepped_box(4300, 300))
  tab.focus("Corner F")
  expect tab.is_visible("It turns 90°.") and radii_at_step(tab) == ["R 300", "R 300", "R 300"]
  expect verdict(tab).starts_with("Accepted.") and figure(tab, "links")[0] == "247"
  expect figure(tab, "spacing") == ["160 mm", "2 links · 123 plates"]

  enter(tab, "Bend radius", "375")
  expect tab.is_visible("It turns 90°.") and radii_at_step(tab) == ["R 300", "R 300", "R 375"]
  expect figure(tab, "links")[0] == "246"
  enter(tab, "Bend radius", "500")
  expect tab.is_visible("It turns 90°, and only 400 mm fits.") and figure(tab, "links")[0] == "246"
}

test "a layout isn't rejected for a bend that has room to be wide enough" {
  tab = open_plan(stepped_box(4450, 150))
  expect verdict(tab).starts_with("Accepted.") and figure(tab, "links")[0] == "248"
  expect figure(tab, "spacing") == ["240 mm", "3 links · 82 plates"]

  // Now E–F is the more crowded side, and D gets what E leaves.
  tab.focus("Corner F")
  enter(tab, "Bend radius", "500")
  expect radii_at_step(tab) == ["R 325", "R 275", "R 275"] and figure(tab, "links")[0] == "247"
}

test "a corner can be put at an exact place, but not beyond a wall" {
  tab = open_oblong()
  tab.focus("Corner B")
  enter(tab, "From west wall", "7333")
  enter(tab, "From north wall", "9000")
  expect saved_plan(tab).route.corners[1] == Corner { x: 7333, y: 6000, radius: 500 }
  expect tab.value("From north wall") == "6000"
}

test "what's half typed for one corner doesn't go to the next" {
  tab = open_oblong()
  tab.focus("Corner B")
  tab.type("Bend radius", "700")
  tab.click("Corner C")
  expect saved_plan(tab).route.corners.map(corner => Int(corner.radius)) == [500, 700, 500, 500]
  expect tab.value("Bend radius") == "500"
}

test "the slack is taken up in the straight that's chosen" {
  tab = open_oblong()
  tab.focus("Straight B–C")
  expect tab.has_text(css("#inspector"), "It's 1,000 mm between its bends.")
  tab.click("Take up slack here")
  expect verdict(tab).starts_with("Accepted. Straight B–C slides 11.1 mm")
  expect tab.attribute(css(".take-up path"), "d") == some("M 7011.1 2500.0 L 7011.1 3500.0")
  tab.type("Take-up straight", "A–B")
  expect saved_plan(tab).route.take_up == 0
}

test "a corner is added in the middle of a straight, and Undo takes it away while it's chosen" {
  tab = open_oblong()
  tab.focus("Straight D–A")
  tab.click("Add a corner")
  expect saved_plan(tab).route.corners[4] == Corner { x: 1000, y: 3000, radius: 500 }
  expect tab.is_focused("Corner E") and verdict(tab).starts_with("Accepted.")
  tab.click("Undo")
  expect tab.is_visible("Shape the loop")
}

test "Delete removes one corner, however often it's pressed, and three always remain" {
  tab = open_oblong()
  tab.press_in("Corner B", "delete")
  tab.press("delete")
  expect saved_plan(tab).route.corners.map(corner => Int(corner.y)) == [2000, 4000, 4000]
  tab.press_in("Corner A", "backspace")
  expect saved_plan(tab).route.corners.size == 3 and tab.is_disabled("Remove")
}

test "Backspace in a field doesn't remove the corner" {
  tab = open_oblong()
  tab.focus("Corner B")
  tab.press_in("Bend radius", "backspace")
  expect tab.count(css(".handle.corner")) == 4
}

test "a pillar is added, measured, hit and removed" {
  tab = open_oblong()
  tab.click("Add a pillar")
  tab.click("Round")
  enter(tab, "Pillar size", "1900")
  expect saved_plan(tab).room.pillars == [Pillar { x: 5000, y: 3000, size: 1900, is_round: true }]
  expect verdict(tab) == "Rejected. The belt hits pillar 1."
  tab.click("Remove")
  expect saved_plan(tab) == oblong()
}

test "there's a limit to pillars and to corners" {
  var plan = oblong()
  for _ in 0..12 { edits.add_pillar(edit plan) }
  for straight in 0..22 { plan.route = edits.with_corner_in(plan.route, straight) }
  tab = open_plan(plan)
  tab.focus("Straight Z–A")
  expect tab.is_disabled("Add a pillar") and tab.is_disabled("Add a corner")
}

test "the kitchen's fields set its size and its place" {
  tab = open_oblong()
  tab.focus("Kitchen")
  enter(tab, "Kitchen width", "1500")
  enter(tab, "Kitchen depth", "3000")
  enter(tab, "From west wall", "100")
  enter(tab, "From north wall", "700")
  expect saved_plan(tab).room.kitchen == Kitchen { x: 100, y: 700, width: 1500, depth: 3000 }
}

test "the keyboard alone can add a corner to a straight" {
  tab = open_oblong()
  tab.press_in("Straight A–B", "enter")
  tab.press("tab")
  tab.press("enter")
  expect saved_plan(tab).route.corners.get(1) == some(Corner { x: 4000, y: 2000, radius: 500 })
}

test "from every part of the plan, Enter or Space leads to that part's own controls" {
  set_time_limit(120s)
  var plan = oblong()
  plan.room.pillars = [Pillar { x: 4000, y: 3000, size: 400 }]
  tab = open_plan(plan)
  tab.click("Pause")
  key = each("enter", "space")
  tab.focus("Kitchen")
  for _ in 0..tab.count(css(".grip")) {
    part = tab.name_of(css(".grip:focus"))
    tab.press(key)
    tab.press("tab")
    expect tab.count(css("#inspector :focus")) == 1
    expect tab.texts(css("#inspector h2")) == [part.replace("Bend", "Corner").replace(" size", "")]
    tab.press_in(part, "tab")
  }

  expect tab.count(css(".grip:focus")) == 0 and saved_plan(tab) == plan
}

test "a corner that's put on its neighbour says so, and isn't given a bend" {
  tab = open_oblong()
  tab.focus("Corner C")
  enter(tab, "From north wall", "2000")
  expect tab.is_visible("It's in the same spot as B.")
  tab.focus("Corner B")
  expect tab.is_visible("It's in the same spot as C.")
}

test "a new corner has no bend, and only cuts its straight in two" {
  tab = open_plan(box())
  tab.focus("Straight A–B")
  tab.click("Add a corner")
  expect saved_plan(tab).route.corners[1] == Corner { x: 4000, y: 2000, radius: 500 }
  expect tab.is_visible("It's in line with its neighbours.")
  expect tab.count(css(".handle.bend")) == 4 and tab.count(css("[aria-label='Bend B']")) == 0
  cells = tab.texts(css("#pieces tbody td"))
  expect cells[3..9] == ["Straight A–B", "", "2,500.0", "Straight B–C", "", "2,489.2"]
  expect cells[12..15] == ["Straight C–D", "Take-up", "2,000.4"] and not cells.has("Bend B")
  expect figures(tab, ids: ["links", "seats"]) == "214 22"
}

test "a pillar's or a kitchen's size is refused if it's out of range, and else pulled indoors" {
  var plan = box()
  plan.room.pillars = [Pillar { x: 4000, y: 3500, size: 400 }]
  tab = open_plan(plan)
  tab.focus("Pillar 1")
  for size in ["99", "2001"] {
    enter(tab, "Pillar size", size)
    expect saved_plan(tab) == plan
  }

  enter(tab, "Pillar size", "2000")
  plan.room.pillars[0].size = 2000
  expect saved_plan(tab) == plan

  tab.focus("Kitchen")
  enter(tab, "Kitchen width", "499")
  expect saved_plan(tab) == plan
  enter(tab, "Kitchen width", "20000")
  plan.room.kitchen.width = 10_000
  expect saved_plan(tab) == plan and tab.value("Kitchen width") == "10000"
}
