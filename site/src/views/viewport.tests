import test_tabs { css }
import ../pages { chosen, open_on, saved_plan, swipe, tap }
import ../samples { Sample }

with test_tabs

test "on a phone, a diamond that's close to other handles is the one that's dragged" {
  set_time_limit(120s)
  (name, index, (x, y)) =
    each(("Bend H", 7, (7680, 5520)), ("Bend I", 8, (7650, 5750)), ("Bend B", 1, (8800, 1900)))
  var plan = Sample.namba.plan()
  tab = open_on(:phone, plan)
  swipe(tab, (x, y), (x - 650, y))
  radius = saved_plan(tab).route.corners[index].radius
  expect radius > plan.route.corners[index].radius and chosen(tab) == name
  plan.route.corners[index].radius = radius
  expect saved_plan(tab) == plan
}

test "on a phone, a pillar that's close to a diamond is the one that's dragged" {
  var plan = Sample.namba.plan()
  tab = open_on(:phone, plan)
  swipe(tab, (8350, 2050), (7700, 2050))
  plan.room.pillars[0].x = 7700
  expect saved_plan(tab) == plan
}

test "on a phone, a tap chooses the diamond or the pillar that it's on" {
  tab = open_on(:phone, Sample.namba.plan())
  for (name, at) in [
    ("Bend H", (7680, 5520)), ("Bend I", (7650, 5750)), ("Bend B", (8800, 1900)),
    ("Pillar 1", (8350, 2050)),
  ] {
    tap(tab, at)
    expect chosen(tab) == name and tab.name_of(css(":focus")) == name
  }
}
