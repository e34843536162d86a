import test_tabs { css, open_tab }
import ./pages { open_oblong }

with test_tabs

test "the page opens on a room with a belt, pillars and seats" {
  tab = open_tab("/")
  expect tab.count(css("#belt")) == 1 and tab.count(css(".pillar")) == 4
  expect tab.count(css(".seat")) > 30 and tab.count(css(".fault")) == 0
}

test "the page fits a phone" {
  tab = open_tab("/")
  tab.resize(360, 740)
  expect not tab.overflows_horizontally(css("html"))
  expect not tab.overflows_horizontally(css(".figures > div"))
}

test "clicking and typing at random never breaks the page" {
  set_time_limit(120s)
  tab = open_oblong()
  tab.set_frame_rate(2)
  tab.run_random_steps(60)
}
