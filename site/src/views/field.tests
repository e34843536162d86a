import test_tabs { BrowserTab, css }
import ../pages { Screen, chosen, enter, figure, open_on, open_plan, saved_plan }
import ../rules/helpers { box, box_with_door, with_plates }
import ../rules/plan { Pillar, Plan }
import ../rules/vector { Vector }
import ../samples { Sample }
import ./pointers { middle_pixel, slide_to_pixel, swipe, tap, touch, touch_pixel }

with test_tabs

// It has something for every field.
fn furnished() -> Plan {
  var plan = with_plates(box_with_door(:south, 5000), 60)
  plan.room.pillars = [Pillar { x: 4000, y: 3500, size: 400 }]
  plan.room.kitchen.depth = 7000
  plan
}

// Giving these the focus, one by one, shows every field.
const owners: List<Text> = ["Corner B", "Pillar 1", "Door 1", "Kitchen", "Plate size"]

fn fields_of(tab: BrowserTab, owner: Str) -> List<Text> {
  tab.focus(owner)
  panel = if owner == "Plate size" { ".sidebar" } else { "#inspector" }
  labels = tab.texts(css("{panel} .field:has(input) > :first-child"))
  expect labels.size >= 2
  labels
}

test "every field that's left empty says so, and gets its value back" {
  set_time_limit(120s)
  plan = furnished()
  tab = open_plan(plan)
  tab.click("Pause")
  for label in fields_of(tab, each(owners)) {
    before = tab.value(label)
    tab.type(label, "")
    tab.press("tab")
    expect tab.is_visible("{label} can't be left empty, so it hasn't changed.")
    expect tab.value(label) == before and saved_plan(tab) == plan
  }
}

test "every field has its own limits, and only a link's has decimals" {
  tab = open_plan(furnished())
  tab.click("Pause")
  (west, north) = ("From west wall 0 20000", "From north wall 0 20000")
  var offered = List<Text>()
  for owner in owners {
    for label in fields_of(tab, owner) {
      limits = ["min", "max", "step"].filter_map(name => tab.attribute(label, name))
      offered.push("{label} {limits.join(" ")}")
    }

    // The sidebar would otherwise still have this part's fields.
    tab.press("escape")
  }

  expect offered == [
    west, north, "Bend radius 50 3000", west, north, "Pillar size 100 2000", west,
    "Door width 700 2000", west, north, "Kitchen width 500 20000", "Kitchen depth 500 20000",
    "Plate size 100 300", "Least gap 1 50", "Link length 20 200 0.01", "Belt speed 10 300",
    "Fresh for 1 240", "Plates on the belt 1 2000", "Room width 3000 20000",
    "Room depth 3000 20000", "Seat width 500 1200", "Counter depth 300 800", "Aisle width 450 1200",
  ]
}

test "Enter in an empty field says so too, and no other entry is called empty" {
  tab = open_plan(box())
  for typed in ["160", "15", ""] {
    enter(tab, "Plate size", typed)
    expect tab.is_visible("Plate size can't be left empty, so it hasn't changed.") == (typed == "")
  }
}

test "a radius that's typed is entered when another corner is tapped" {
  set_time_limit(120s)
  tab = open_on(each(Screen.all), Sample.namba.plan())
  tap(tab, (9400, 1300))
  tab.type("Bend radius", "250")
  tap(tab, (9400, 2900))
  expect saved_plan(tab).route.corners[1..3].map(corner => Int(corner.radius)) == [250, 600]
  expect chosen(tab) == "Corner C" and tab.value("Bend radius") == "600"
  expect figure(tab, "links")[0] == "449"
  expect figure(tab, "spacing") == ["240 mm", "3 links · 149 plates"]
}

test "a radius that's too small is refused when another corner is tapped" {
  set_time_limit(120s)
  tab = open_on(each(Screen.all), Sample.namba.plan())
  tap(tab, (9400, 1300))
  tab.type("Bend radius", "5")
  tap(tab, (9400, 2900))
  expect tab.has_text(css("body"), "Bend radius mm: Value must be greater than or equal to 50.")
  expect saved_plan(tab) == Sample.namba.plan() and chosen(tab) == "Corner C"
}

test "a plate size that's typed is entered before a finger drags, as a step of its own" {
  tab = open_on(:tablet, Sample.namba.plan())
  tab.type("Plate size", "200")
  swipe(tab, (9900, 5200), (9900, 5800))
  var expected = Sample.namba.plan()
  (expected.belt.plate, expected.room.pillars[3].y) = (200, 5800)
  expect saved_plan(tab) == expected and figure(tab, "spacing")[0] == "240 mm"
  tab.click("Undo")
  expected.room.pillars[3].y = 5200
  expect saved_plan(tab) == expected and tab.value("Plate size") == "200"
}

// Each kind of part, and where it is.
const parts: List<(Text, (Int, Int))> = [
  ("Corner C", (7000, 5000)), ("Bend A", (1500, 2500)), ("Straight C–D", (4000, 5000)),
  ("Pillar 1", (4000, 3500)), ("Door 1", (5000, 7600)), ("Kitchen", (600, 6500)),
  ("Kitchen size", (2000, 7000)),
]

test "in every field, touching a part does what Enter would have done" {
  set_time_limit(120s)
  plan = furnished()
  tab = open_on(:tablet, plan)
  tab.click("Pause")
  first = each(0..owners.size)
  for index, label in fields_of(tab, owners[first]) {
    number = tab.value(label).to_float() else panic("it's no number")
    typed = (number + 1.0).to_fixed(0)
    (name, at) = parts[(first + index) % parts.size]
    tab.focus(owners[first])
    tab.type(label, typed)
    tap(tab, at)
    touched = saved_plan(tab)
    expect touched != plan and chosen(tab) == name

    tab.click("Undo")
    expect saved_plan(tab) == plan
    tab.focus(owners[first])
    enter(tab, label, typed)
    expect saved_plan(tab) == touched
    tab.click("Undo")
  }
}

test "wherever the plan is touched, a bad entry is refused as it would be by a key" {
  set_time_limit(120s)
  plan = furnished()
  tab = open_on(:tablet, plan)
  tab.click("Pause")
  (label, typed, words) = each(
    ("Bend radius", "", "Bend radius can't be left empty"),
    ("Bend radius", "3001", "must be less than or equal to 3000"),
    ("Plate size", "5", "must be greater than or equal to 100"),
  )
  for at in parts.map(part => part.1) + [(8500, 3500)] {
    tab.focus("Corner B")
    before = tab.value(label)
    expect not tab.has_text(css("body"), words)
    tab.type(label, typed)
    touch(tab, at)
    expect tab.has_text(css("body"), words)
    tab.finger_up()
    tab.focus("Corner B")
    expect tab.value(label) == before and saved_plan(tab) == plan
    tab.reload()
  }
}

test "a tap stays a tap, though what was typed moves its part from under the finger" {
  tab = open_on(:tablet, furnished())
  tab.type("Room width", "20000")
  pillar = middle_pixel(tab, ".pillar")
  touch_pixel(tab, pillar)
  slide_to_pixel(tab, pillar + Vector { x: 2.0 })
  tab.finger_up()
  var expected = furnished()
  expected.room.width = 20_000
  expect saved_plan(tab) == expected and chosen(tab) == "Pillar 1"
}
