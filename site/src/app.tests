import test_tabs { css, open_tab }
import ./pages { enter, figure, figures, open_oblong, open_plan, saved_plan, verdict }
import ./rules/helpers { box, box_with_door, ell_route, oblong }
import ./rules/plan { Door, Kitchen, Pillar, Plan }
import ./samples { Sample }

with test_tabs

test "the page opens on a room with a belt, pillars and seats" {
  tab = open_tab("/")
  expect tab.count(css("#belt")) == 1 and tab.count(css(".pillar")) == 4
  expect tab.count(css(".seat")) > 30 and tab.count(css(".fault")) == 0
}

test "a take-up that can't work is rejected, and a button finds one that can" {
  tab = open_plan(Plan { ..oblong(), route: ell_route(1000, take_up: 1) })
  expect verdict(tab) == "Rejected. Straight B–C can't take up the slack."
  expect figure(tab, "links")[0] == "–"
  tab.click("Find a straight that can")
  expect verdict(tab).starts_with("Accepted.")
}

test "the page fits a phone" {
  tab = open_tab("/")
  tab.resize(360, 740)
  expect not tab.overflows_horizontally(css("html"))
  expect not tab.overflows_horizontally(css(".figures > div"))
}

test "clicking and typing at random never breaks the page" {
  set_time_limit(120s)
  tab = open_oblong()
  tab.set_frame_rate(2)
  tab.run_random_steps(60)
}

test "78 mm of belt in the kitchen is too little" {
  var plan = box()
  (plan.room.kitchen.width, plan.room.kitchen.depth) = (1200, 2150)
  tab = open_plan(plan)
  expect verdict(tab) == "Rejected. The belt needs at least 450 mm in the kitchen in one stretch."
  expect tab.attribute(css(".fault"), "width") == some("1200") and tab.count(css(".seat")) == 0
}

test "500 mm of belt in the kitchen is enough" {
  var plan = box()
  plan.room.kitchen = Kitchen { x: 3000, y: 0, width: 500, depth: 2500 }
  tab = open_plan(plan)
  expect figures(tab) == "214 27 3:18"
}

test "the waits go on rising past a bend that grazes the kitchen" {
  var plan = Sample.namba.plan()
  (plan.route.corners[5].radius, plan.route.corners[6].radius) = (1500, 1500)
  plan.room.kitchen.width = 2905
  tab = open_plan(plan)
  expect verdict(tab).starts_with("Accepted.") and figure(tab, "links")[0] == "441"
  waits = tab.texts(css("#waits .wait"))
  expect waits == waits.sorted() and waits.last() == figure(tab, "wait").first()
  expect "5:15" <= figure(tab, "wait")[0] <= "5:35"
}

test "the take-up slides the longer way, if the shorter would hit a pillar" {
  var plan = box()
  plan.room.pillars = [Pillar { x: 6705, y: 3500, size: 400 }]
  tab = open_plan(plan)
  expect verdict(tab)
    == "Accepted. Straight B–C slides 29.2 mm to add 58.4 mm, and the last link closes the loop."
  expect figure(tab, "links") == ["215", "17,200 mm"] and figure(tab, "laps")[1] == "3:35 a lap"
  expect tab.texts(css("#total")) == ["These add up to 17,200 mm, or 215 links of 80 mm."]
  expect tab.attribute(css(".take-up path"), "d") == some("M 7029.2 2500.0 L 7029.2 4500.0")
  expect (tab.attribute(css("#belt"), "d") else "").contains("L 7029.2 4500.0")
}

test "if both slides hit a pillar, the shorter is shown with its own faults" {
  var plan = box()
  plan.room.pillars = [
    Pillar { x: 6705, y: 3500, size: 400 },
    Pillar { x: 7300, y: 3500, size: 400 },
  ]
  tab = open_plan(plan)
  expect verdict(tab) == "Rejected. The belt hits pillar 1." and figure(tab, "links")[0] == "214"
  expect tab.attribute(css(".take-up path"), "d") == some("M 6989.2 2500.0 L 6989.2 4500.0")
}

test "a landing takes the place of stools, and is blocked once the counter is on it" {
  tab = open_plan(box_with_door(:south, 4000))
  enter(tab, "Room depth", "6700")
  expect figures(tab, ids: ["seats", "wait"]) == "20 2:28"
  expect tab.count(css(".stool")) == 20
  enter(tab, "Room depth", "6300")
  expect verdict(tab) == "Rejected. Door 1 is blocked."
}

test "a door that opens onto the kitchen or a pillar is blocked, and its landing is marked" {
  var plan = box_with_door(:south, 5000)
  plan.room.doors.push(Door { wall: :west, position: 7000 })
  tab = open_plan(plan)
  expect verdict(tab) == "Rejected. Door 2 is blocked."
  expect ["x", "y", "width", "height"].map(it => tab.attribute(css(".fault"), it) else "")
    == ["0", "6550", "900", "900"]

  tab.focus("Door 2")
  tab.type("Wall", "South")
  enter(tab, "From west wall", "2450")
  expect verdict(tab).starts_with("Accepted.") and figure(tab, "seats")[0] == "22"
  expect tab.count(css(".fault")) == 0

  tab.click("Add a pillar")
  enter(tab, "From north wall", "7000")
  expect saved_plan(tab).room.pillars == [Pillar { x: 5000, y: 7000, size: 400 }]
  expect verdict(tab) == "Rejected. Door 1 is blocked."
}

test "the take-up slides the longer way, if the shorter would block a door" {
  var plan = box()
  (plan.room.width, plan.route.corners[1].x, plan.route.corners[2].x) = (8400, 7020, 7020)
  tab = open_plan(plan)
  expect figure(tab, "links")[0] == "215"
  expect verdict(tab).starts_with("Accepted. Straight B–C slides 9.2 mm to add 18.4 mm,")
  tab.click("Add a door")
  tab.type("Wall", "East")
  enter(tab, "From north wall", "3500")
  expect figure(tab, "links")[0] == "214"
  expect verdict(tab).starts_with("Accepted. Straight B–C slides 30.8 mm to lose 61.6 mm,")
  expect tab.count(css(".stool")) == 20 and tab.count(css(".cut-off")) == 18
  expect figure(tab, "seats")[0] == "2"
    and verdict(tab).ends_with(" But 18 seats can't be reached.")
}
