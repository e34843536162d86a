import test_tabs { css }
import ../pages { enter, open_plan, saved_plan }
import ../rules/helpers { box, box_with_door }
import ../rules/plan { Pillar }

with test_tabs

test "every field that's left empty says so, and gets its value back" {
  set_time_limit(120s)
  var plan = box_with_door(:south, 5000)
  plan.room.pillars = [Pillar { x: 4000, y: 3500, size: 400 }]
  tab = open_plan(plan)
  tab.click("Pause")
  part = each("Corner B", "Pillar 1", "Door 1", "Kitchen", "Plate size")
  tab.focus(part)
  panel = if part == "Plate size" { ".sidebar" } else { "#inspector" }
  labels = tab.texts(css("{panel} .field:has(input) > :first-child"))
  expect labels.size >= 2
  for label in labels {
    before = tab.value(label)
    tab.type(label, "")
    tab.press("tab")
    expect tab.is_visible("{label} can't be left empty, so it hasn't changed.")
    expect tab.value(label) == before and saved_plan(tab) == plan
  }
}

test "Enter in an empty field says so too, and no other entry is called empty" {
  tab = open_plan(box())
  for typed in ["160", "15", ""] {
    enter(tab, "Plate size", typed)
    expect tab.is_visible("Plate size can't be left empty, so it hasn't changed.") == (typed == "")
  }
}
