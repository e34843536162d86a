// Which way the take-up slides, and what happens if it can't.
import test_tabs { css }
import ../pages { enter, figure, open_plan, saved_plan, verdict }
import ../rules/helpers { box, ell_route, oblong, route_through }
import ../rules/plan { Pillar, Plan }

with test_tabs

test "a take-up that can't work is rejected, and a button finds one that can" {
  tab = open_plan(Plan { ..oblong(), route: ell_route(1000, take_up: 1) })
  expect verdict(tab) == "Rejected. Straight B–C can't take up the slack."
  expect figure(tab, "links")[0] == "–"
  tab.click("Find a straight that can")
  expect verdict(tab).starts_with("Accepted.")
}

test "the take-up slides the longer way, if the shorter would hit a pillar" {
  var plan = box()
  plan.room.pillars = [Pillar { x: 6705, y: 3500, size: 400 }]
  tab = open_plan(plan)
  expect verdict(tab)
    == "Accepted. Straight B–C slides 29.2 mm to add 58.4 mm, and the last link closes the loop."
  expect figure(tab, "links") == ["215", "17,200 mm"] and figure(tab, "laps")[1] == "3:35 a lap"
  expect tab.texts(css("#total")) == ["These add up to 17,200 mm, or 215 links of 80 mm."]
  expect tab.attribute(css(".take-up path"), "d") == some("M 7029.2 2500.0 L 7029.2 4500.0")
  expect (tab.attribute(css("#belt"), "d") else "").contains("L 7029.2 4500.0")
}

test "if both slides hit a pillar, the shorter is shown with its own faults" {
  var plan = box()
  plan.room.pillars = [
    Pillar { x: 6705, y: 3500, size: 400 },
    Pillar { x: 7300, y: 3500, size: 400 },
  ]
  tab = open_plan(plan)
  expect verdict(tab) == "Rejected. The belt hits pillar 1." and figure(tab, "links")[0] == "214"
  expect tab.attribute(css(".take-up path"), "d") == some("M 6989.2 2500.0 L 6989.2 4500.0")
}

test "the take-up slides the longer way, if the shorter would block a door" {
  var plan = box()
  (plan.room.width, plan.route.corners[1].x, plan.route.corners[2].x) = (8400, 7020, 7020)
  tab = open_plan(plan)
  expect figure(tab, "links")[0] == "215"
  expect verdict(tab).starts_with("Accepted. Straight B–C slides 9.2 mm to add 18.4 mm,")
  tab.click("Add a door")
  tab.type("Wall", "East")
  enter(tab, "From north wall", "3500")
  expect figure(tab, "links")[0] == "214"
  expect verdict(tab).starts_with("Accepted. Straight B–C slides 30.8 mm to lose 61.6 mm,")
  expect tab.count(css(".stool")) == 20 and tab.count(css(".cut-off")) == 18
  expect figure(tab, "seats")[0] == "2"
    and verdict(tab).ends_with(" But 18 seats can't be reached.")
}

test "if no straight can take up the slack, the button says so and changes nothing" {
  plan = Plan { ..box(), route: route_through([(900, 900), (900, 900), (900, 900)], take_up: 0) }
  tab = open_plan(plan)
  tab.click("Find a straight that can")
  expect tab.is_visible("No straight can. Open out the loop first.") and saved_plan(tab) == plan
}

test "a loop that's whole links as it's drawn has no slack" {
  var plan = box()
  for edit corner in plan.route.corners { corner.radius = 466 }
  tab = open_plan(plan)
  expect verdict(tab) == "Accepted. The loop closes as drawn, with no slack for B–C."
  expect figure(tab, "links")[0] == "215"
}
