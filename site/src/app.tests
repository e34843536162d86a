import test_tabs { css, open_tab }
import ./pages { open_oblong, open_plan, saved_plan }
import ./rules/helpers { box }
import ./rules/plan { Pillar }

with test_tabs

test "the page opens on a room with a belt, pillars and seats" {
  tab = open_tab("/")
  expect tab.count(css("#belt")) == 1 and tab.count(css(".pillar")) == 4
  expect tab.count(css(".seat")) > 30 and tab.count(css(".fault")) == 0
}

test "the keys remove, undo, redo and let go, wherever the focus is" {
  tab = open_plan(box())
  for _ in 0..2 { tab.click("Add a pillar") }
  both = [Pillar { x: 5000, y: 4000, size: 400 }, Pillar { x: 5300, y: 4000, size: 400 }]
  expect saved_plan(tab).room.pillars == both
  tab.focus("Fill the belt")
  for (key, left) in [("backspace", 1), ("ctrl+z", 2), ("ctrl+shift+z", 1)] {
    tab.press(key)
    expect saved_plan(tab).room.pillars == both[..left]
  }

  tab.click("Corner B")
  expect not tab.is_visible("Shape the loop")
  tab.press("escape")
  expect tab.is_visible("Shape the loop")
}

test "the page fits a phone" {
  tab = open_tab("/")
  tab.resize(360, 740)
  expect not tab.overflows_horizontally(css("html"))
  expect not tab.overflows_horizontally(css(".figures > div"))
}

test "clicking and typing at random never breaks the page" {
  set_time_limit(120s)
  tab = open_oblong()
  tab.set_frame_rate(2)
  tab.run_random_steps(60)
}
