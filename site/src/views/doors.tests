// Doors and their landings. The seats that they reach are in seats.tests.
import test_tabs { BrowserTab, css }
import ../pages { enter, figure, figures, open_plan, saved_plan, verdict }
import ../rules/helpers { box, box_with_door }
import ../rules/plan { Door, Pillar, Wall }
import ./pointers { drag }

with test_tabs

fn doors(tab: BrowserTab) -> List<Door> { saved_plan(tab).room.doors }

test "a door is added in the middle of the south wall, measured, nudged and deleted" {
  tab = open_plan(box())
  tab.click("Add a door")
  expect doors(tab) == [Door { wall: :south, position: 5000, width: 900 }]
  enter(tab, "From west wall", "9500")
  enter(tab, "Door width", "2000")
  expect doors(tab) == [Door { wall: :south, position: 9000, width: 2000 }]
  tab.type("Wall", "East")
  expect tab.value("From north wall") == "7000"
  enter(tab, "Door width", "700")
  tab.press_in("Door 1", "up")
  tab.press("left")
  tab.press("shift+down")
  expect doors(tab) == [Door { wall: :east, position: 6960, width: 700 }]
  tab.press("delete")
  expect saved_plan(tab) == box() and tab.count(css(".door")) == 0
}

test "a smaller room pulls a door in, and Undo puts it back" {
  tab = open_plan(box_with_door(:south, 9500))
  enter(tab, "Room width", "8000")
  expect doors(tab)[0].position == 7550
  tab.click("Undo")
  expect saved_plan(tab) == box_with_door(:south, 9500)
}

test "a door that's too narrow or too wide is refused, and so is a fifth" {
  tab = open_plan(box_with_door(:south, 9500))
  tab.focus("Door 1")
  for width in ["699", "2001"] {
    enter(tab, "Door width", width)
    expect saved_plan(tab) == box_with_door(:south, 9500)
  }

  for _ in 0..3 { tab.click("Add a door") }
  expect tab.texts(css(".door")) == ["D1", "D2", "D3", "D4"] and tab.is_disabled("Add a door")
  tab.focus("Door 1")
  tab.click("Remove")
  expect tab.texts(css(".door")) == ["D1", "D2", "D3"]
  expect doors(tab).all(door => door.position == 5000)
}

test "a door is dragged by its landing, and stays in its wall" {
  tab = open_plan(box_with_door(:south, 5000))
  drag(tab, (5000, 7600), (8000, 4000))
  expect saved_plan(tab) == box_with_door(:south, 8000)
}

test "a landing is drawn to scale, just inside its wall" {
  var plan = box()
  plan.room.doors = Wall.all.map(wall => Door { wall, position: 3000, width: 1400 })
  tab = open_plan(plan)
  floor = tab.bounding_box(css("#floor"))
  in_decimetres = tab.bounding_boxes(css(".landing")).map(
    it => [it.x - floor.x, it.y - floor.y, it.width, it.height].map(
      pixels => (pixels / floor.width * 100.0).round().to_int_clamped(-9, 999)
    )
  )
  expect in_decimetres == [[23, 0, 14, 9], [91, 23, 9, 14], [23, 71, 14, 9], [0, 23, 9, 14]]
}

test "a landing takes the place of stools, and is blocked once the counter is on it" {
  tab = open_plan(box_with_door(:south, 4000))
  enter(tab, "Room depth", "6700")
  expect figures(tab, ids: ["seats", "wait"]) == "20 2:28"
  expect tab.count(css(".stool")) == 20
  enter(tab, "Room depth", "6300")
  expect verdict(tab) == "Rejected. Door 1 is blocked."
}

test "a door that opens onto the kitchen or a pillar is blocked, and its landing is marked" {
  var plan = box_with_door(:south, 5000)
  plan.room.doors.push(Door { wall: :west, position: 7000 })
  tab = open_plan(plan)
  expect verdict(tab) == "Rejected. Door 2 is blocked."
  expect ["x", "y", "width", "height"].map(it => tab.attribute(css(".fault"), it) else "")
    == ["0", "6550", "900", "900"]

  tab.focus("Door 2")
  tab.type("Wall", "South")
  enter(tab, "From west wall", "2450")
  expect verdict(tab).starts_with("Accepted.") and figure(tab, "seats")[0] == "22"
  expect tab.count(css(".fault")) == 0

  tab.click("Add a pillar")
  enter(tab, "From north wall", "7000")
  expect saved_plan(tab).room.pillars == [Pillar { x: 5000, y: 7000, size: 400 }]
  expect verdict(tab) == "Rejected. Door 1 is blocked."
}
