import test_tabs { css, open_tab }
import ../pages { enter, figure, figures, open_oblong, open_plan, verdict }
import ../rules/helpers { box, box_with_door, oblong, with_plates }
import ../rules/plan { Corner, Kitchen, Pillar }

with test_tabs

test "a belt too slow for one fresh lap gets a warning" {
  tab = open_oblong()
  enter(tab, "Fresh for", "3")
  expect figure(tab, "laps")[0] == "0"
  expect verdict(tab).starts_with("Accepted. But a plate goes stale before it finishes one lap.")
}

test "a counter with no room beside it gets a warning" {
  var plan = oblong()
  plan.room.kitchen.width = 9000
  tab = open_plan(plan)
  expect verdict(tab) == "Accepted. But there's no room for a seat along the counter."
  expect figure(tab, "seats")[0] == "0" and figure(tab, "wait")[0] == "–"
}

test "a rejected layout says why, marks where, and has no seats" {
  tab = open_tab("/")
  tab.click("Layouts")
  tab.click("Dotonbori refit")
  expect verdict(tab)
    == "Rejected. The belt hits pillar 3. The belt hits pillar 4. The belt misses the kitchen."
  expect tab.count(css(".fault")) == 3 and tab.count(css(".seat")) == 0
  expect figures(tab, ids: ["spacing", "seats", "wait", "laps"]) == "– – – –"
}

test "two corners in one spot are rejected, on a straight that heads east or west" {
  (after, y, names) = each((0, 2000, "B and C"), (2, 5000, "D and E"))
  var plan = box()
  for _ in 0..2 {
    plan.route.corners.insert(after + 1, Corner { x: 4000, y, radius: 500 })
  }

  plan.route.take_up = if after == 0 { 3 } else { 1 }
  tab = open_plan(plan)
  expect verdict(tab) == "Rejected. Corners {names} are in the same spot."
  expect ["cx", "cy"].map(it => tab.attribute(css(".fault"), it) else "") == ["4000", "{y}"]
}

test "every warning is given, one after another" {
  var plan = with_plates(box_with_door(:south, 5000), 200)
  (plan.room.pillars, plan.belt.fresh_for) = ([Pillar { x: 2600, y: 400, size: 400 }], 3)
  tab = open_plan(plan)
  expect verdict(tab)
    == [
      "Accepted. But a plate goes stale before it finishes one lap.",
      "Speed up the belt, or shorten the loop. But 1 seat can't be reached.",
      "But there's room for only 107 of the 200 plates.",
    ].join(" ")
  expect figures(tab, ids: ["seats", "laps"]) == "21 0"
  expect tab.texts(css("#marked-plate"))[0].ends_with(" old, with no fresh lap")
}

test "faults of five kinds are given in order, and each is marked" {
  var plan = box_with_door(:east, 3500)
  (plan.route.corners[1].x, plan.route.corners[2].x) = (9950, 9950)
  (plan.route.corners[0].radius, plan.route.take_up) = (100, 0)
  plan.room.kitchen = Kitchen { x: 0, y: 6000, width: 2000, depth: 2000 }
  plan.room.pillars = [Pillar { x: 4000, y: 5000, size: 400 }]
  tab = open_plan(plan)
  expect verdict(tab)
    == [
      "Rejected. The belt hits pillar 1. The belt runs into a wall. The belt misses the kitchen.",
      "Bend A is tighter than the 129 mm that this belt can take. Door 1 is blocked.",
    ].join(" ")
  expect tab.count(css(".fault")) == 5 and figure(tab, "links")[0] == "290"
}
