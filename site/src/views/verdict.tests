import test_tabs { css, open_tab }
import ../pages { enter, figure, figures, open_oblong, open_plan, verdict }
import ../rules/helpers { box, oblong }
import ../rules/plan { Corner }

with test_tabs

test "a belt too slow for one fresh lap gets a warning" {
  tab = open_oblong()
  enter(tab, "Fresh for", "3")
  expect figure(tab, "laps")[0] == "0"
  expect verdict(tab).starts_with("Accepted. But a plate goes stale before it finishes one lap.")
}

test "a counter with no room beside it gets a warning" {
  var plan = oblong()
  plan.room.kitchen.width = 9000
  tab = open_plan(plan)
  expect verdict(tab) == "Accepted. But there's no room for a seat along the counter."
  expect figure(tab, "seats")[0] == "0" and figure(tab, "wait")[0] == "–"
}

test "a rejected layout says why, marks where, and has no seats" {
  tab = open_tab("/")
  tab.click("Layouts")
  tab.click("Dotonbori refit")
  expect verdict(tab)
    == "Rejected. The belt hits pillar 3. The belt hits pillar 4. The belt misses the kitchen."
  expect tab.count(css(".fault")) == 3 and tab.count(css(".seat")) == 0
  expect figures(tab, ids: ["spacing", "seats", "wait", "laps"]) == "– – – –"
}

test "two corners in one spot are rejected, on a straight that heads east or west" {
  (after, y, names) = each((0, 2000, "B and C"), (2, 5000, "D and E"))
  var plan = box()
  for _ in 0..2 {
    plan.route.corners.insert(after + 1, Corner { x: 4000, y, radius: 500 })
  }

  plan.route.take_up = if after == 0 { 3 } else { 1 }
  tab = open_plan(plan)
  expect verdict(tab) == "Rejected. Corners {names} are in the same spot."
  expect ["cx", "cy"].map(it => tab.attribute(css(".fault"), it) else "") == ["4000", "{y}"]
}
