import test_tabs { css }
import ../pages { open_plan, seat_css }
import ../rules/helpers { box }
import ../rules/plan { Plan }
import ../samples { Sample }

with test_tabs

// Letters are largest in the largest room, and bends this wide put them among the stools.
fn wide_bends() -> Plan {
  var plan = box()
  (plan.room.width, plan.room.depth) = (20_000, 20_000)
  for edit corner in plan.route.corners {
    (corner.y, corner.radius) = (if corner.y == 5000 { 6000 } else { 2000 }, 1830)
  }

  plan
}

test "no handle covers a seat's number, on a desk or a phone" {
  set_time_limit(120s)
  tab = open_plan(each(Sample.namba.plan(), Sample.tenma.plan(), wide_bends()))
  tab.resize(each(1366, 390), 800)
  numbers = tab.bounding_boxes(css(".seat text"))
  handles = tab.bounding_boxes(css(".handle > :not(.reach, text)"))
  expect numbers.size > 20 and handles.size > 8
  for number in numbers {
    for handle in handles {
      // Digits fill the middle two thirds of their line.
      (top, bottom) = (number.y + number.height / 6.0, number.y + number.height * 5.0 / 6.0)
      (x, y) = (handle.x + handle.width / 2.0, handle.y + handle.height / 2.0)
      nearest = Vector { x: x.clamp(number.x, number.x + number.width), y: y.clamp(top, bottom) }
      expect (nearest - Vector { x, y }).length() >= handle.width / 2.0
    }
  }
}

test "a number that nothing covers is in the middle of its stool" {
  tab = open_plan(Sample.namba.plan())
  expect ["x", "y"].map(it => tab.attribute(seat_css(5, "text"), it))
    == ["cx", "cy"].map(it => tab.attribute(seat_css(5, ".stool"), it))
}
