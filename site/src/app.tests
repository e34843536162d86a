import test_tabs { css, open_tab }
import ./pages { enter, figure, figures, open_oblong, open_plan, saved_plan, seat_css, verdict }
import ./rules/helpers { box, box_with_door, ell_route, oblong }
import ./rules/plan { Corner, Door, Kitchen, Pillar, Plan }
import ./samples { Sample }

with test_tabs

test "the page opens on a room with a belt, pillars and seats" {
  tab = open_tab("/")
  expect tab.count(css("#belt")) == 1 and tab.count(css(".pillar")) == 4
  expect tab.count(css(".seat")) > 30 and tab.count(css(".fault")) == 0
}

test "the figures are those worked out by hand" {
  tab = open_oblong()
  expect figure(tab, "links") == ["199", "15,163.8 mm"]
  expect figure(tab, "spacing") == ["228.6 mm", "3 links · 66 plates"]
  expect figure(tab, "laps") == ["14", "3:10 a lap"]
  expect verdict(tab)
    == "Accepted. Straight D–A slides 11.1 mm to add 22.2 mm, and the last link closes the loop."

  // The place settings are on a line that's 12,469 mm long, and start 250 mm along it.
  expect figure(tab, "seats") == ["20", "600 mm each"] and tab.count(css(".seat")) == 20

  // The belt is out of the kitchen for 11,571 mm, and the last stool is some 700 mm short of it.
  last = tab.attribute(seat_css(20, ".stool"), "cx")?.to_int() else 0
  expect (11_571 - (last - 2000) + 40) / 80 == 136
  expect figure(tab, "wait") == ["2:16", "from the kitchen"]
}

test "each measurement changes the figures that depend on it" {
  tab = open_oblong()
  enter(tab, "Link length", "100")
  expect figure(tab, "links") == ["151", "15,100 mm"]
  expect figure(tab, "spacing") == ["200 mm", "2 links · 75 plates"]
  enter(tab, "Plate size", "190")
  expect figure(tab, "spacing")[0] == "200 mm"
  enter(tab, "Least gap", "9")
  expect figure(tab, "spacing") == ["300 mm", "3 links · 50 plates"]
  enter(tab, "Belt speed", "100")
  expect figure(tab, "laps") == ["17", "2:31 a lap"]
  enter(tab, "Fresh for", "5")
  expect figure(tab, "laps")[0] == "1"
  enter(tab, "Seat width", "1200")
  expect figure(tab, "seats") == ["10", "1,200 mm each"]
}

test "a measurement that's out of range or half typed changes nothing" {
  tab = open_oblong()
  for typed in ["15", "", "-150", "301", "150.5", "9999999999999999999999"] {
    enter(tab, "Plate size", typed)
    expect saved_plan(tab) == oblong()
  }

  enter(tab, "Link length", "0")
  expect saved_plan(tab) == oblong() and tab.is_disabled("Undo")
}

test "each field takes the whole of the range that it offers" {
  set_time_limit(120s)
  tab = open_oblong()
  tab.click("Fill the belt")
  belt = ["Plate size", "Least gap", "Link length", "Belt speed", "Fresh for", "Plates on the belt"]
  for field in belt[..]
      + ["Room width", "Room depth", "Seat width", "Counter depth", "Aisle width"] {
    for limit in ["min", "max"] {
      before = saved_plan(tab)
      enter(tab, field, tab.attribute(field, limit) else panic("a field has no limit"))
      expect saved_plan(tab) != before
    }
  }
}

test "a belt too slow for one fresh lap gets a warning" {
  tab = open_oblong()
  enter(tab, "Fresh for", "3")
  expect figure(tab, "laps")[0] == "0"
  expect verdict(tab).starts_with("Accepted. But a plate goes stale before it finishes one lap.")
}

test "a counter with no room beside it gets a warning" {
  var plan = oblong()
  plan.room.kitchen.width = 9000
  tab = open_plan(plan)
  expect verdict(tab) == "Accepted. But there's no room for a seat along the counter."
  expect figure(tab, "seats")[0] == "0" and figure(tab, "wait")[0] == "–"
}

test "a rejected layout says why, marks where, and has no seats" {
  tab = open_tab("/")
  tab.click("Layouts")
  tab.click("Dotonbori refit")
  expect verdict(tab)
    == "Rejected. The belt hits pillar 3. The belt hits pillar 4. The belt misses the kitchen."
  expect tab.count(css(".fault")) == 3 and tab.count(css(".seat")) == 0
  expect figures(tab, ids: ["spacing", "seats", "wait", "laps"]) == "– – – –"
}

test "a take-up that can't work is rejected, and a button finds one that can" {
  tab = open_plan(Plan { ..oblong(), route: ell_route(1000, take_up: 1) })
  expect verdict(tab) == "Rejected. Straight B–C can't take up the slack."
  expect figure(tab, "links")[0] == "–"
  tab.click("Find a straight that can")
  expect verdict(tab).starts_with("Accepted.")
}

test "shrinking the room pulls the loop in, and Undo puts it back" {
  tab = open_oblong()
  enter(tab, "Room width", "6000")
  expect saved_plan(tab).route.corners[1].x == 6000
  expect verdict(tab) == "Rejected. The belt runs into a wall."
  tab.click("Undo")
  expect saved_plan(tab) == oblong() and tab.value("Room width") == "10000"
  tab.click("Redo")
  expect saved_plan(tab).room.width == 6000 and tab.is_disabled("Redo")
}

test "the plan outlasts a reload, and another tab's change can't be undone from this one" {
  tab = open_oblong()
  enter(tab, "Counter depth", "500")
  tab.reload()
  expect tab.value("Counter depth") == "500"
  enter(tab, "Belt speed", "90")
  enter(open_tab("/"), "Belt speed", "70")
  expect tab.value("Belt speed") == "70" and tab.is_disabled("Undo")
}

test "the page goes on working when nothing can be saved" {
  tab = open_oblong()
  tab.set_storage_full(true)
  enter(tab, "Link length", "100")
  expect figure(tab, "links")[0] == "151"
}

test "the page fits a phone" {
  tab = open_tab("/")
  tab.resize(360, 740)
  expect not tab.overflows_horizontally(css("html"))
  expect not tab.overflows_horizontally(css(".figures > div"))
}

test "the zoom buttons are clear of the walls, in a window of any shape" {
  set_time_limit(120s)
  tab = open_plan(Sample.tenma.plan())
  for (width, height) in [
    (1280, 800), (1440, 1000), (1000, 900), (1920, 1400), (800, 1100), (390, 800),
  ] {
    tab.resize(width, height)
    expect not tab.bounding_box(css(".zoomable-buttons")).overlaps(tab.bounding_box(css(".walls")))
  }
}

test "clicking and typing at random never breaks the page" {
  set_time_limit(120s)
  tab = open_oblong()
  tab.set_frame_rate(2)
  tab.run_random_steps(60)
}

test "a look at a sample doesn't lose the owner's own layout" {
  tab = open_oblong()
  tab.click("Layouts")
  tab.click("Station stall")
  tab.reload()
  expect saved_plan(tab) == oblong()
}

test "each sample has the figures that the owner knows it by" {
  (sample, known) = each(
    (Sample.namba, "447 47 6:11"),
    (Sample.stall, "125 14 1:31"),
    (Sample.tenma, "353 38 2:18"),
  )
  tab = open_plan(sample.plan())
  expect figures(tab) == known
}

test "78 mm of belt in the kitchen is too little" {
  var plan = box()
  (plan.room.kitchen.width, plan.room.kitchen.depth) = (1200, 2150)
  tab = open_plan(plan)
  expect verdict(tab) == "Rejected. The belt needs at least 450 mm in the kitchen in one stretch."
  expect tab.attribute(css(".fault"), "width") == some("1200") and tab.count(css(".seat")) == 0
}

test "500 mm of belt in the kitchen is enough" {
  var plan = box()
  plan.room.kitchen = Kitchen { x: 3000, y: 0, width: 500, depth: 2500 }
  tab = open_plan(plan)
  expect figures(tab) == "214 27 3:18"
}

test "the waits go on rising past a bend that grazes the kitchen" {
  var plan = Sample.namba.plan()
  (plan.route.corners[5].radius, plan.route.corners[6].radius) = (1500, 1500)
  plan.room.kitchen.width = 2905
  tab = open_plan(plan)
  expect verdict(tab).starts_with("Accepted.") and figure(tab, "links")[0] == "441"
  waits = tab.texts(css("#waits .wait"))
  expect waits == waits.sorted() and waits.last() == figure(tab, "wait").first()
  expect "5:15" <= figure(tab, "wait")[0] <= "5:35"
}

test "the take-up slides the longer way, if the shorter would hit a pillar" {
  var plan = box()
  plan.room.pillars = [Pillar { x: 6705, y: 3500, size: 400 }]
  tab = open_plan(plan)
  expect verdict(tab)
    == "Accepted. Straight B–C slides 29.2 mm to add 58.4 mm, and the last link closes the loop."
  expect figure(tab, "links") == ["215", "17,200 mm"] and figure(tab, "laps")[1] == "3:35 a lap"
  expect tab.texts(css("#total")) == ["These add up to 17,200 mm, or 215 links of 80 mm."]
  expect tab.attribute(css(".take-up path"), "d") == some("M 7029.2 2500.0 L 7029.2 4500.0")
  expect (tab.attribute(css("#belt"), "d") else "").contains("L 7029.2 4500.0")
}

test "if both slides hit a pillar, the shorter is shown with its own faults" {
  var plan = box()
  plan.room.pillars = [
    Pillar { x: 6705, y: 3500, size: 400 },
    Pillar { x: 7300, y: 3500, size: 400 },
  ]
  tab = open_plan(plan)
  expect verdict(tab) == "Rejected. The belt hits pillar 1." and figure(tab, "links")[0] == "214"
  expect tab.attribute(css(".take-up path"), "d") == some("M 6989.2 2500.0 L 6989.2 4500.0")
}

test "two corners in one spot are rejected, on a straight that heads east or west" {
  (after, y, names) = each((0, 2000, "B and C"), (2, 5000, "D and E"))
  var plan = box()
  for _ in 0..2 {
    plan.route.corners.insert(after + 1, Corner { x: 4000, y, radius: 500 })
  }

  plan.route.take_up = if after == 0 { 3 } else { 1 }
  tab = open_plan(plan)
  expect verdict(tab) == "Rejected. Corners {names} are in the same spot."
  expect ["cx", "cy"].map(it => tab.attribute(css(".fault"), it) else "") == ["4000", "{y}"]
}

test "a landing takes the place of stools, and is blocked once the counter is on it" {
  tab = open_plan(box_with_door(:south, 4000))
  enter(tab, "Room depth", "6700")
  expect figures(tab, ids: ["seats", "wait"]) == "20 2:28"
  expect tab.count(css(".stool")) == 20
  enter(tab, "Room depth", "6300")
  expect verdict(tab) == "Rejected. Door 1 is blocked."
}

test "a door that opens onto the kitchen or a pillar is blocked, and its landing is marked" {
  var plan = box_with_door(:south, 5000)
  plan.room.doors.push(Door { wall: :west, position: 7000 })
  tab = open_plan(plan)
  expect verdict(tab) == "Rejected. Door 2 is blocked."
  expect ["x", "y", "width", "height"].map(it => tab.attribute(css(".fault"), it) else "")
    == ["0", "6550", "900", "900"]

  tab.focus("Door 2")
  tab.type("Wall", "South")
  enter(tab, "From west wall", "2450")
  expect verdict(tab).starts_with("Accepted.") and figure(tab, "seats")[0] == "22"
  expect tab.count(css(".fault")) == 0

  tab.click("Add a pillar")
  enter(tab, "From north wall", "7000")
  expect saved_plan(tab).room.pillars == [Pillar { x: 5000, y: 7000, size: 400 }]
  expect verdict(tab) == "Rejected. Door 1 is blocked."
}

test "the take-up slides the longer way, if the shorter would block a door" {
  var plan = box()
  (plan.room.width, plan.route.corners[1].x, plan.route.corners[2].x) = (8400, 7020, 7020)
  tab = open_plan(plan)
  expect figure(tab, "links")[0] == "215"
  expect verdict(tab).starts_with("Accepted. Straight B–C slides 9.2 mm to add 18.4 mm,")
  tab.click("Add a door")
  tab.type("Wall", "East")
  enter(tab, "From north wall", "3500")
  expect figure(tab, "links")[0] == "214"
  expect verdict(tab).starts_with("Accepted. Straight B–C slides 30.8 mm to lose 61.6 mm,")
  expect tab.count(css(".stool")) == 20 and tab.count(css(".cut-off")) == 18
  expect figure(tab, "seats")[0] == "2"
    and verdict(tab).ends_with(" But 18 seats can't be reached.")
}
