import test_tabs { css }
import ../pages { enter, open_oblong, open_plan }
import ../rules/helpers { oblong }
import ../rules/plan { Pillar }

with test_tabs

test "the belt is drawn where the chain runs, with the take-up slid west" {
  tab = open_oblong()
  bends = [
    "M 988.9 2500.0 A 500.0 500.0 0 0 1 1488.9 2000.0",
    "L 6500.0 2000.0 A 500.0 500.0 0 0 1 7000.0 2500.0",
    "L 7000.0 3500.0 A 500.0 500.0 0 0 1 6500.0 4000.0",
    "L 1488.9 4000.0 A 500.0 500.0 0 0 1 988.9 3500.0 Z",
  ]
  expect tab.attribute(css("#belt"), "d") == some(bends.join(" "))
  expect tab.attribute(css("#plan .rails"), "stroke-width") == some("172")
  enter(tab, "Counter depth", "500")
  expect tab.attribute(css(".counter-edge"), "stroke-width") == some("1172")
}

test "a pillar is drawn to scale, and is ringed when it's hit" {
  var plan = oblong()
  plan.room.pillars = [Pillar { x: 4000, y: 2000, size: 1000 }]
  tab = open_plan(plan)
  (floor, pillar) = (tab.bounding_box(css("#floor")), tab.bounding_box(css(".pillar rect")))
  expect ((pillar.x - floor.x) / floor.width).is_near(0.35, 0.002)
  expect ((pillar.y - floor.y) / floor.height).is_near(0.25, 0.003)
  expect (pillar.width / floor.width).is_near(0.1, 0.003)
  expect tab.attribute(css(".fault"), "cx") == some("4000")
}
