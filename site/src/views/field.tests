import test_tabs { css }
import ../pages { Screen, chosen, enter, figure, open_on, open_plan, saved_plan, swipe, tap }
import ../rules/helpers { box, box_with_door }
import ../rules/plan { Pillar }
import ../samples { Sample }

with test_tabs

test "every field that's left empty says so, and gets its value back" {
  set_time_limit(120s)
  var plan = box_with_door(:south, 5000)
  plan.room.pillars = [Pillar { x: 4000, y: 3500, size: 400 }]
  tab = open_plan(plan)
  tab.click("Pause")
  part = each("Corner B", "Pillar 1", "Door 1", "Kitchen", "Plate size")
  tab.focus(part)
  panel = if part == "Plate size" { ".sidebar" } else { "#inspector" }
  labels = tab.texts(css("{panel} .field:has(input) > :first-child"))
  expect labels.size >= 2
  for label in labels {
    before = tab.value(label)
    tab.type(label, "")
    tab.press("tab")
    expect tab.is_visible("{label} can't be left empty, so it hasn't changed.")
    expect tab.value(label) == before and saved_plan(tab) == plan
  }
}

test "Enter in an empty field says so too, and no other entry is called empty" {
  tab = open_plan(box())
  for typed in ["160", "15", ""] {
    enter(tab, "Plate size", typed)
    expect tab.is_visible("Plate size can't be left empty, so it hasn't changed.") == (typed == "")
  }
}

test "a radius that's typed is entered when another corner is tapped" {
  set_time_limit(120s)
  tab = open_on(each(Screen.all), Sample.namba.plan())
  tap(tab, (9400, 1300))
  tab.type("Bend radius", "250")
  tap(tab, (9400, 2900))
  expect saved_plan(tab).route.corners[1..3].map(corner => Int(corner.radius)) == [250, 600]
  expect chosen(tab) == "Corner C" and tab.value("Bend radius") == "600"
  expect figure(tab, "links")[0] == "449"
  expect figure(tab, "spacing") == ["240 mm", "3 links · 149 plates"]
}

test "a radius that's too small is refused when another corner is tapped" {
  set_time_limit(120s)
  tab = open_on(each(Screen.all), Sample.namba.plan())
  tap(tab, (9400, 1300))
  tab.type("Bend radius", "5")
  tap(tab, (9400, 2900))
  expect tab.has_text(css("body"), "too small")
  expect saved_plan(tab) == Sample.namba.plan() and chosen(tab) == "Corner C"
}

test "a plate size that's typed is entered before a finger drags, as a step of its own" {
  tab = open_on(:tablet, Sample.namba.plan())
  tab.type("Plate size", "200")
  swipe(tab, (9900, 5200), (9900, 5800))
  var expected = Sample.namba.plan()
  (expected.belt.plate, expected.room.pillars[3].y) = (200, 5800)
  expect saved_plan(tab) == expected and figure(tab, "spacing")[0] == "240 mm"
  tab.click("Undo")
  expected.room.pillars[3].y = 5200
  expect saved_plan(tab) == expected and tab.value("Plate size") == "200"
}
