import test_tabs { BrowserTab, css, open_tab }
import ./pages { enter, figures, open_oblong, open_plan, saved_plan, verdict }
import ./rules/helpers { box }
import ./rules/plan { Corner, Pillar }

with test_tabs

test "the page opens on a room with a belt, pillars and seats" {
  tab = open_tab("/")
  expect tab.count(css("#belt")) == 1 and tab.count(css(".pillar")) == 4
  expect tab.count(css(".seat")) > 30 and tab.count(css(".fault")) == 0
}

// A row of the table in README.md.
fn example_row(tab: BrowserTab) -> Text {
  shown = figures(tab, ids: ["links", "spacing", "seats", "wait", "laps"])
  "{shown}, {tab.count(css(".plate"))} plates"
}

fn set_from_north(tab: BrowserTab, corners: [Str], y: Int) {
  for corner in corners {
    tab.click("Corner {corner}")
    enter(tab, "From north wall", "{y}")
  }
}

test "the README's example gives the figures that it shows" {
  set_time_limit(120s)
  tab = open_tab("/")
  tab.click("Layouts")
  tab.click("Dotonbori refit")
  hits = "Rejected. The belt hits pillar 3. The belt hits pillar 4."
  expect verdict(tab) == "{hits} The belt misses the kitchen."
  set_from_north(tab, ["A", "B"], 900)
  expect verdict(tab) == hits
  set_from_north(tab, ["C", "D"], 5600)
  expect verdict(tab).starts_with("Accepted.")
  expect example_row(tab) == "280 160 mm 30 3:35 9, 140 plates"
  enter(tab, "Bend radius", "250")
  expect example_row(tab) == "282 240 mm 30 3:35 9, 94 plates"
  enter(tab, "Belt speed", "100")
  expect example_row(tab) == "282 240 mm 30 2:52 11, 94 plates"
}

test "the keys remove, undo, redo and let go, wherever the focus is" {
  tab = open_plan(box())
  for _ in 0..2 { tab.click("Add a pillar") }
  both = [Pillar { x: 5000, y: 4000, size: 400 }, Pillar { x: 5300, y: 4000, size: 400 }]
  expect saved_plan(tab).room.pillars == both
  tab.focus("Fill the belt")
  for (key, left) in [("backspace", 1), ("ctrl+z", 2), ("ctrl+shift+z", 1)] {
    tab.press(key)
    expect saved_plan(tab).room.pillars == both[..left]
  }

  tab.click("Corner B")
  expect not tab.is_visible("Shape the loop")
  tab.press("escape")
  expect tab.is_visible("Shape the loop")
}

test "the page fits a phone" {
  tab = open_tab("/")
  tab.resize(360, 740)
  expect not tab.overflows_horizontally(css("html"))
  expect not tab.overflows_horizontally(css(".figures > div"))
}

test "clicking and typing at random never breaks the page" {
  set_time_limit(120s)
  tab = open_oblong()
  tab.set_frame_rate(2)
  tab.run_random_steps(60)
}
