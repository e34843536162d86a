import test_tabs { BrowserTab, css }
import ../pages { enter, open_oblong, open_plan }
import ../rules/helpers { box, oblong }
import ../rules/plan { Pillar }

with test_tabs

test "the belt is drawn where the chain runs, with the take-up slid west" {
  tab = open_oblong()
  bends = [
    "M 988.9 2500.0 A 500.0 500.0 0 0 1 1488.9 2000.0",
    "L 6500.0 2000.0 A 500.0 500.0 0 0 1 7000.0 2500.0",
    "L 7000.0 3500.0 A 500.0 500.0 0 0 1 6500.0 4000.0",
    "L 1488.9 4000.0 A 500.0 500.0 0 0 1 988.9 3500.0 Z",
  ]
  expect tab.attribute(css("#belt"), "d") == some(bends.join(" "))
  expect tab.attribute(css("#plan .rails"), "stroke-width") == some("172")
  enter(tab, "Counter depth", "500")
  expect tab.attribute(css(".counter-edge"), "stroke-width") == some("1172")
}

test "a pillar is drawn to scale, and is ringed when it's hit" {
  var plan = oblong()
  plan.room.pillars = [Pillar { x: 4000, y: 2000, size: 1000 }]
  tab = open_plan(plan)
  (floor, pillar) = (tab.bounding_box(css("#floor")), tab.bounding_box(css(".pillar rect")))
  expect ((pillar.x - floor.x) / floor.width).is_near(0.35, 0.002)
  expect ((pillar.y - floor.y) / floor.height).is_near(0.25, 0.003)
  expect (pillar.width / floor.width).is_near(0.1, 0.003)
  expect tab.attribute(css(".fault"), "cx") == some("4000")
}

// Where each line of the shading at this y starts and ends.
fn shaded(tab: BrowserTab, y: Int) -> List<(Int, Int)> {
  path = tab.attribute(css(".aisles"), "d") else ""
  numbers = path.words().list().filter_map(word => word.to_int())
  numbers.chunks(3).filter(line => line[1] == y).map(line => (line[0], line[2]))
}

test "the floor is shaded as far as a walker can go, and only once there's a door" {
  tab = open_plan(box())
  expect tab.count(css(".aisles")) == 0
  tab.click("Add a door")

  // A walker's centre stays over 300 mm from the kitchen and the walls, on lines 30 mm apart.
  expect tab.attribute(css(".aisles"), "stroke-width") == some("600")
  expect shaded(tab, 300) == [] and shaded(tab, 330) == [(2310, 9690)]
  expect shaded(tab, 7680) == [(2310, 9690)] and shaded(tab, 7710) == []
  expect shaded(tab, 3510) is [(8100..=8310, 9690)]

  // This walker can't pass the diner at (6455, 1241).
  enter(tab, "Aisle width", "1100")
  expect tab.attribute(css(".aisles"), "stroke-width") == some("1100")
  expect shaded(tab, 570) == [(6900, 9420)]
}
