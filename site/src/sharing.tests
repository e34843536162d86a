import test_tabs { BrowserTab, css, open_blank_tab, open_tab }
import ./pages { enter, figure, figures, open_oblong, open_plan, saved_plan, storage_key, verdict }
import ./rules/belt { Belt }
import ./rules/helpers { box, box_with_door, oblong, with_plates }

// Copies the link, and opens it in another browser.
fn send_to_friend(tab: BrowserTab) -> BrowserTab {
  tab.click("Copy link")
  (_, fragment) = (tab.copied() else "").cut('#')
  open_tab("/#{fragment else ""}", browser: "friend")
}

// How a plan has come down from an earlier release.
type Keeping = saved | shared

fn open_older(text: Str, keeping: Keeping) -> BrowserTab {
  tab = open_blank_tab()
  match keeping {
    :saved => {
      tab.store(:local, storage_key, text)
      tab.visit("/")
    }
    :shared => tab.visit("/#plan={codec.base64_url(text)}")
  }

  tab
}

test "any belt comes back from a link as it was" (shared: Belt) {
  plan = Plan { ..oblong(), belt: shared }
  expect read_plan(write_plan(plan)) == some(plan)
}

test "a link opens the same layout in another browser, and a reload keeps later changes"
    with test_tabs {
  set_time_limit(120s)
  tab = open_oblong()
  friend = send_to_friend(tab)
  expect saved_plan(friend) == oblong()
  enter(friend, "Link length", "100")
  friend.reload()
  expect figure(friend, "links")[0] == "151" and friend.count(css("dialog")) == 0
}

test "a link asks before it replaces saved work" with test_tabs {
  set_time_limit(120s)
  tab = open_oblong()
  enter(tab, "Link length", "100")
  tab.visit("/#plan={write_plan(oblong())}")
  answer = each("Open", "Cancel")
  tab.click(answer)
  expect figure(tab, "links")[0] == if answer == "Open" { "199" } else { "151" }
}

test "a link that's cut short or breaks a limit is turned away" with test_tabs {
  set_time_limit(120s)
  text = json.encode(oblong())
  damaged = each(
    text[..90],
    text.replace(`"take_up":3`, `"take_up":4`),
    text.replace("76.2", "0.0"),
    text.replace("76.20", "76.205"),
  )
  tab = open_tab("/#plan={codec.base64_url(damaged)}")
  expect tab.is_visible("That link is damaged, so it wasn't opened.")
  expect tab.is_disabled("Undo")
}

test "a link of 31.75 mm is taken, shown, saved and shared exactly, and a finer one is refused"
    with test_tabs {
  set_time_limit(120s)
  tab = open_plan(box())
  enter(tab, "Link length", "31.75")
  expect figure(tab, "links") == ["540", "17,145 mm"]
  expect figure(tab, "spacing") == ["158.75 mm", "5 links · 108 plates"]
  expect tab.texts(css("#total")) == ["These add up to 17,145 mm, or 540 links of 31.75 mm."]
  expect verdict(tab)
    == "Accepted. Straight B–C slides 1.7 mm to add 3.4 mm, and the last link closes the loop."

  entered = saved_plan(tab)
  for refused in ["31.755", "31.751", "19.99", "200.01"] {
    enter(tab, "Link length", refused)
    expect saved_plan(tab) == entered
  }

  tab.reload()
  expect tab.value("Link length") == "31.75"
  friend = send_to_friend(tab)
  expect friend.value("Link length") == "31.75" and figure(friend, "links")[0] == "540"
}

// The station stall, as it was written when links were kept to a tenth.
fn older_stall(link: Str) -> Text {
  [
    `{"room":{"width":6200,"depth":3800,"kitchen":{"x":0,"y":0,"width":1400,"depth":3800},`,
    `"pillars":[]},"route":{"corners":[{"x":600,"y":1300,"radius":400},`,
    `{"x":4800,"y":1300,"radius":500},{"x":4800,"y":2500,"radius":500},`,
    `{"x":600,"y":2500,"radius":400}],"take_up":3},"belt":{"plate":150,"gap":8,"link":LINK,`,
    `"speed":80,"fresh_for":45,"direction":"clockwise"},"counter":{"depth":400,"seat_width":600}}`,
  ].join("").replace("LINK", link)
}

test "a plan that was saved or shared with its link in tenths opens as it was" with test_tabs {
  set_time_limit(120s)
  (link, total) = each(
    ("80.0", "These add up to 10,000 mm, or 125 links of 80 mm."),
    ("76.2", "These add up to 10,058.4 mm, or 132 links of 76.2 mm."),
  )
  tab = open_older(older_stall(link), each(Keeping.all))
  expect tab.texts(css("#total")) == [total] and figure(tab, "seats")[0] == "14"
}

test "a door and the aisle are the same after a reload, and in a link" with test_tabs {
  set_time_limit(120s)
  tab = open_plan(box())
  enter(tab, "Aisle width", "750")
  tab.click("Add a door")
  enter(tab, "From west wall", "9500")
  tab.reload()
  tab.focus("Door 1")
  expect ["Aisle width", "Wall", "From west wall"].map(it => tab.value(it))
    == ["750", "south", "9500"]

  var expected = box_with_door(:south, 9500)
  expected.room.aisle = 750
  expect saved_plan(send_to_friend(tab)) == expected
}

test "a link can't bring a fifth door, or leave one beyond its wall" with test_tabs {
  set_time_limit(120s)
  door = `{"wall":"east","position":19000,"width":900}`
  text = json.encode(box_with_door(:east, 19_000))
  expect read_plan(codec.base64_url(text.replace(door, [door; 5].join(",")))) is none
  expect saved_plan(open_tab("/#plan={codec.base64_url(text)}")) == box_with_door(:east, 7550)
}

// The box, as the last release before doors wrote it.
const box_before_doors = [
  `{"room":{"width":10000,"depth":8000,"kitchen":{"x":0,"y":0,"width":2000,"depth":8000},`,
  `"pillars":[]},"route":{"corners":[{"x":1000,"y":2000,"radius":500},`,
  `{"x":7000,"y":2000,"radius":500},{"x":7000,"y":5000,"radius":500},`,
  `{"x":1000,"y":5000,"radius":500}],"take_up":1},"belt":{"stet_version":2,"plate":150,"gap":8,`,
  `"link":80.00,"speed":80,"fresh_for":45,"direction":"clockwise"},`,
  `"counter":{"depth":400,"seat_width":600}}`,
].join("")

test "a plan from before doors opens with none, and an aisle of 600 mm" with test_tabs {
  set_time_limit(120s)
  tab = open_older(box_before_doors, each(Keeping.all))
  expect tab.count(css(".door")) == 0 and tab.value("Aisle width") == "600"
  expect figures(tab) == "214 22 2:30"
}

test "the number of plates and the tick are the same after a reload, and in a link" with test_tabs {
  set_time_limit(120s)
  tab = open_plan(box())
  tab.click("Fill the belt")
  enter(tab, "Plates on the belt", "40")
  is_filled = each(false, true)
  if is_filled { tab.click("Fill the belt") }
  tab.reload()
  friend = send_to_friend(tab)
  for opened in [tab, friend] {
    expect opened.is_checked("Fill the belt") == is_filled
    if is_filled { opened.click("Fill the belt") }
    expect figure(opened, "spacing") == ["400 mm", "5 or 6 links · 40 plates"]
    expect saved_plan(opened) == with_plates(box(), 40)
  }
}

test "a plan from before plates could be counted opens filled, with 60 in hand" with test_tabs {
  set_time_limit(120s)
  (older, note) = each(
    (
      box_before_doors.replace(`"pillars":[]`, `"pillars":[],"doors":[],"aisle":600`),
      "2 links · 107 plates",
    ),
    (older_stall("80.0"), "2 links · 62 plates"),
  )
  tab = open_older(older, each(Keeping.all))
  expect tab.is_checked("Fill the belt") and figure(tab, "spacing")[1] == note
  tab.click("Fill the belt")
  expect tab.value("Plates on the belt") == "60"
}
