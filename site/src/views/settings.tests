import test_tabs
import ../pages { enter, open_oblong, open_plan, saved_plan }
import ../rules/helpers { box, oblong }

with test_tabs

test "a measurement that's out of range or half typed changes nothing" {
  tab = open_oblong()
  for typed in ["15", "", "-150", "301", "150.5", "9999999999999999999999"] {
    enter(tab, "Plate size", typed)
    expect saved_plan(tab) == oblong()
  }

  enter(tab, "Link length", "0")
  expect saved_plan(tab) == oblong() and tab.is_disabled("Undo")
}

test "each field takes the whole of the range that it offers" {
  set_time_limit(120s)
  tab = open_oblong()
  tab.click("Fill the belt")
  belt = ["Plate size", "Least gap", "Link length", "Belt speed", "Fresh for", "Plates on the belt"]
  for field in belt[..]
      + ["Room width", "Room depth", "Seat width", "Counter depth", "Aisle width"] {
    for limit in ["min", "max"] {
      before = saved_plan(tab)
      enter(tab, field, tab.attribute(field, limit) else panic("a field has no limit"))
      expect saved_plan(tab) != before
    }
  }
}

test "an aisle that's out of range is refused, and any other can be undone" {
  tab = open_plan(box())
  for width in ["449", "1201"] {
    enter(tab, "Aisle width", width)
    expect saved_plan(tab) == box()
  }

  enter(tab, "Aisle width", "750")
  expect saved_plan(tab).room.aisle == 750
  tab.click("Undo")
  expect tab.value("Aisle width") == "600"
}
