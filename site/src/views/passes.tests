// The belt's passes through the kitchen.
import test_tabs { css }
import ../pages { figure, figures, open_plan, verdict }
import ../rules/helpers { box }
import ../rules/plan { Kitchen }
import ../samples { Sample }

with test_tabs

test "78 mm of belt in the kitchen is too little" {
  var plan = box()
  (plan.room.kitchen.width, plan.room.kitchen.depth) = (1200, 2150)
  tab = open_plan(plan)
  expect verdict(tab) == "Rejected. The belt needs at least 450 mm in the kitchen in one stretch."
  expect tab.attribute(css(".fault"), "width") == some("1200") and tab.count(css(".seat")) == 0
}

test "500 mm of belt in the kitchen is enough" {
  var plan = box()
  plan.room.kitchen = Kitchen { x: 3000, y: 0, width: 500, depth: 2500 }
  tab = open_plan(plan)
  expect figures(tab) == "214 27 3:18"
}

test "the waits go on rising past a bend that grazes the kitchen" {
  var plan = Sample.namba.plan()
  (plan.route.corners[5].radius, plan.route.corners[6].radius) = (1500, 1500)
  plan.room.kitchen.width = 2905
  tab = open_plan(plan)
  expect verdict(tab).starts_with("Accepted.") and figure(tab, "links")[0] == "441"
  waits = tab.texts(css("#waits .wait"))
  expect waits == waits.sorted() and waits.last() == figure(tab, "wait").first()
  expect "5:15" <= figure(tab, "wait")[0] <= "5:35"
}
