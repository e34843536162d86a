import test_tabs { css, open_tab }
import ../pages { enter, figure, figures, open_plan, verdict }
import ../rules/comparison { checked_survey }
import ../rules/helpers { box, box_with_door, comb }
import ../rules/plan { Door, Pillar }

with test_tabs

const closes =
  "Accepted. Straight B–C slides 10.8 mm to lose 21.6 mm, and the last link closes the loop."

const unchecked = "Aisles aren't checked until there's a door."

test "a wide aisle cuts off most of the north row, which is then left out of every figure" {
  tab = open_plan(box())
  tab.click("Add a door")
  expect figures(tab) == "214 22 2:30" and verdict(tab) == closes
  expect tab.count(css(".cut-off")) == 0
  tab.type("Direction", "Anticlockwise")
  expect figures(tab) == "214 22 2:34"

  enter(tab, "Aisle width", "1100")
  expect figures(tab) == "214 15 1:41"
  expect verdict(tab) == "{closes} But 7 seats can't be reached."
  expect tab.count(css(".cut-off")) == 7
  for x in 2255..=5855 by 600 { expect tab.count(css(".cut-off[cx='{x}'][cy='1241']")) == 1 }
  numbers = List.filled_by(15, i => "{i + 1}")
  expect tab.texts(css(".seat text")) == numbers
  expect tab.texts(css("#waits tbody td")).chunks(3).map(row => row[0]) == numbers
}

test "numbers start past the seats that a pillar cuts off, and a second door brings those back" {
  var plan = box_with_door(:south, 5000)
  plan.room.pillars = [Pillar { x: 5000, y: 400, size: 400 }]
  tab = open_plan(plan)
  expect figures(tab) == "214 17 2:30" and tab.count(css(".cut-off")) == 5
  for x in 2255..=4655 by 600 { expect tab.count(css(".cut-off[cx='{x}'][cy='1241']")) == 1 }
  expect tab.texts(css("#waits tbody td"))[..3] == ["1", "3.26 m", "0:41"]

  // The 17 wait some 1,600 seconds between them.
  expect tab.has_text(css("#mean-wait"), "takes 1:34 on average")

  tab.click("Add a door")
  tab.type("Wall", "North")
  enter(tab, "From west wall", "3000")
  expect figures(tab) == "214 22 2:30" and verdict(tab) == closes
  expect tab.texts(css("#waits tbody td"))[..3] == ["1", "0.26 m", "0:03"]

  // The other five add 91 seconds.
  expect tab.has_text(css("#mean-wait"), "takes 1:17 on average")
}

test "a clear landing that no walker fits on is accepted, with every seat cut off" {
  var plan = box_with_door(:north, 3000)
  plan.room.aisle = 1200
  tab = open_plan(plan)
  expect figures(tab) == "214 0 –"
  expect verdict(tab) == "{closes} But 22 seats can't be reached."
}

test "one seat that's cut off is added to a warning" {
  var plan = box_with_door(:south, 5000)
  (plan.room.pillars, plan.belt.fresh_for) = ([Pillar { x: 2600, y: 400, size: 400 }], 3)
  stale =
    "But a plate goes stale before it finishes one lap. Speed up the belt, or shorten the loop."
  expect verdict(open_plan(plan)) == "Accepted. {stale} But 1 seat can't be reached."
}

test "Namba's aisles aren't checked until it has a door, and it's as it was without one" {
  set_time_limit(120s)
  tab = open_tab("/")
  before = verdict(tab)
  expect figures(tab) == "447 47 6:11" and tab.is_visible(unchecked)
  tab.click("Add a door")
  tab.type("Wall", "East")
  enter(tab, "From north wall", "3700")
  expect figures(tab).starts_with("447 9 ") and not tab.is_visible(unchecked)
  expect verdict(tab) == "{before} But 38 seats can't be reached."
  tab.click("Remove")
  expect figures(tab) == "447 47 6:11" and verdict(tab) == before and tab.is_visible(unchecked)
}

test "the largest layout counts the seats that the model does, once it has doors" {
  set_time_limit(120s)
  var plan = comb()
  for edit corner in plan.route.corners { corner.x = min(corner.x, 18_000) }
  plan.room.doors =
    List.filled_by(4, i => Door { wall: :east, position: 1000 + 6000 * i, width: 2000 })
  plan.room.aisle = 450

  // The middle bay is widened, and the rest are too narrow to walk down.
  for corner in [12, 13] { plan.route.corners[corner].y += 200 }
  service = checked_survey(plan).service() else panic("the comb was rejected")
  expect service.seats.size > 50 and service.cut_off.size > 200

  tab = open_plan(plan)
  tab.click("Pause")
  expect figure(tab, "seats")[0] == "{service.seats.size}"
  expect tab.count(css(".cut-off")) == service.cut_off.size
}
