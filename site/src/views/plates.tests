import test_tabs { BrowserTab, css, open_blank_tab, wait }
import ../pages { enter, figure, figures, open_oblong, open_plan, saved_plan, verdict }
import ../rules/comparison { checked_survey }
import ../rules/helpers { box, fine_comb, oblong, route_through, with_plates }
import ../rules/model
import ../rules/vector { Vector }
import ../samples { Sample }

with test_tabs

// A transform begins "translate(X Y)".
fn place(tab: BrowserTab, selector: Str) -> Vector {
  transform = tab.attribute(css(selector), "transform") else panic("it has no transform")
  (x, y) = transform.cut(')').0.replace("translate(", "").cut(' ')
  Vector { x: x.to_float() else panic("no x"), y: y?.to_float() else panic("no y") }
}

fn is_about(found: Vector, x: F64, y: F64) -> Bool { (found - Vector { x, y }).length() < 25.0 }

test "plates leave the kitchen at the belt's speed, a pitch apart" {
  tab = open_oblong()
  expect tab.count(css(".plate")) == 66
  expect is_about(place(tab, ".marked"), 2000.0, 2000.0)
  wait(5s)
  expect is_about(place(tab, ".marked"), 2400.0, 2000.0)
  gap = place(tab, ".plate:nth-of-type(1)") - place(tab, ".plate:nth-of-type(2)")
  expect gap.x.is_near(228.6, 0.11) and gap.y == 0.0
}

test "reversing the belt starts the plates again from the kitchen's other side" {
  tab = open_oblong()
  wait(2s)
  tab.type("Direction", "Anticlockwise")
  wait(1s)
  expect is_about(place(tab, ".marked"), 2080.0, 4000.0)
}

test "Pause holds the plates, and a faster pace starts them again" {
  tab = open_oblong()
  tab.click("Pause")
  wait(2s)
  expect is_about(place(tab, ".marked"), 2000.0, 2000.0)
  tab.click("5×")
  wait(2s)
  expect is_about(place(tab, ".marked"), 2800.0, 2000.0) and tab.is_visible("Pause")
}

test "the marked plate counts its laps, and is replaced after the last" {
  tab = open_oblong()
  tab.set_frame_rate(5)
  enter(tab, "Fresh for", "7")
  tab.click("25×")
  wait(9s)
  expect tab.has_text(css("#marked-plate"), "Marked plate: 3:")
    and tab.has_text(css("#marked-plate"), "lap 2 of 2")
  wait(7s)
  expect tab.has_text(css("#marked-plate"), "Marked plate: 0:")
    and tab.has_text(css("#marked-plate"), "lap 1 of 2")
}

test "the largest room still shows every plate" {
  var plan = oblong()
  (plan.room.width, plan.room.depth) = (20_000, 20_000)
  plan.route = route_through([(1000, 1500), (18_500, 1500), (18_500, 18_500), (1000, 18_500)])

  // That's 68,141.6 mm as drawn, which is 894 links, with a plate on every second.
  plan.belt.plate = 140
  expect open_plan(plan).count(css(".plate")) == 447
}

test "a rejected belt carries no plates" {
  tab = open_oblong()
  enter(tab, "Room depth", "4000")
  expect tab.count(css(".plate")) == 0 and tab.is_visible("The belt is stopped.")
}

test "the belt starts paused for someone who has asked for less motion" {
  tab = open_blank_tab()
  tab.set_reduced_motion(true)
  tab.visit("/")
  expect tab.is_visible("Play")
}

// The spacing, its note, and any line about the wait between plates.
fn spacing_shown(tab: BrowserTab) -> List<Text> {
  figure(tab, "spacing") + tab.texts(css("#plate-wait"))
}

fn wait_line(time: Str) -> Text { "A diner waits up to {time} between plates." }

// How many links behind the marked plate each of the first few is drawn, on the box's belt.
fn links_behind_marked(tab: BrowserTab, plates: Int, is_clockwise: Bool = true) -> List<Int> {
  // Its take-up slides 10.8 mm west, which is to the right of B–C.
  ring = model.places(model.arcs(box().route, 10.8))
  places = List.filled_by(plates + 1, i => {
    at = place(tab, if i == 0 { ".marked" } else { ".plate:nth-of-type({i})" })
    ring.find_where(it => (it.at - at).length() < 3.0) else panic("a plate is off the belt")
  })

  places[1..].map(at => {
    behind = if is_clockwise { places[0] - at } else { at - places[0] }
    distance = behind.floor_mod(ring.size) * model.place_gap
    links = (distance + 40) / 80
    expect (distance - 80 * links).abs() <= 2 * model.place_gap
    links
  })
}

test "unticking Fill the belt spreads 60 plates, and changes no other figure" {
  tab = open_plan(box())
  tab.click("Pause")
  expect tab.is_checked("Fill the belt") and not tab.is_visible("Plates on the belt")
  expect spacing_shown(tab) == ["160 mm", "2 links · 107 plates"]
  (said, waits) = (verdict(tab), tab.texts(css("#waits td")))

  tab.click("Fill the belt")
  expect tab.value("Plates on the belt") == "60" and tab.count(css(".plate")) == 60
  expect spacing_shown(tab) == ["240 mm", "3 or 4 links · 60 plates", wait_line("0:04")]
  expect links_behind_marked(tab, 6) == [0, 3, 7, 10, 14, 17]
  expect figures(tab) == "214 22 2:30" and figure(tab, "laps")[0] == "12"
  expect verdict(tab) == said and tab.texts(css("#waits td")) == waits
}

test "four plates ride behind the marked one, whichever way the belt runs" {
  tab = open_plan(with_plates(box(), 4))
  direction = each("Clockwise", "Anticlockwise")
  tab.type("Direction", direction)
  wait(1s)
  expect tab.count(css(".plate")) == 4
  expect links_behind_marked(tab, 4, is_clockwise: direction == "Clockwise") == [0, 53, 107, 160]
  expect spacing_shown(tab) == ["4,240 mm", "53 or 54 links · 4 plates", wait_line("0:54")]
  enter(tab, "Belt speed", "40")
  expect spacing_shown(tab)[2] == wait_line("1:48")
}

test "one plate is a whole lap from itself" {
  tab = open_plan(with_plates(box(), 60))
  enter(tab, "Plates on the belt", "1")
  expect spacing_shown(tab) == ["17,120 mm", "214 links · 1 plate", wait_line("3:34")]
  expect tab.count(css(".plate")) == 1 and links_behind_marked(tab, 1) == [0]
}

test "a longer loop spreads the same plates further apart" {
  tab = open_plan(with_plates(box(), 60))
  for corner in ["Corner B", "Corner C"] {
    tab.focus(corner)
    enter(tab, "From west wall", "9000")
  }

  expect figure(tab, "links")[0] == "264" and tab.count(css(".plate")) == 60
  expect spacing_shown(tab) == ["320 mm", "4 or 5 links · 60 plates", wait_line("0:05")]
}

test "each sample opens filled, and can be given a number of plates" {
  expect Sample.all.all(sample => sample.plan().belt.is_filled)
  (sample, plates, spacing, note, time) = each(
    (Sample.namba, 149, "240 mm", "3 links · 149 plates", "0:03"),
    (Sample.tenma, 100, "228.6 mm", "3 or 4 links · 100 plates", "0:04"),
  )
  tab = open_plan(sample.plan())
  tab.click("Fill the belt")
  enter(tab, "Plates on the belt", "{plates}")
  expect spacing_shown(tab) == [spacing, note, wait_line(time)]
  expect tab.count(css(".plate")) == plates
}

test "the number is kept while it's hidden, and both it and the tick can be undone" {
  tab = open_plan(with_plates(box(), 60))
  enter(tab, "Plates on the belt", "40")
  tab.click("Fill the belt")
  expect spacing_shown(tab) == ["160 mm", "2 links · 107 plates"]
  expect tab.count(css(".plate")) == 107 and not tab.is_visible("Plates on the belt")

  tab.click(each("Fill the belt", "Undo"))
  expect not tab.is_checked("Fill the belt") and tab.value("Plates on the belt") == "40"
  expect figure(tab, "spacing") == ["400 mm", "5 or 6 links · 40 plates"]
  while not tab.is_disabled("Undo") { tab.click("Undo") }
  expect tab.value("Plates on the belt") == "60" and tab.count(css(".plate")) == 60
}

test "a number of plates that's out of range, not whole or missing is refused" {
  plan = with_plates(box(), 40)
  tab = open_plan(plan)
  (typed, reason) = each(
    ("0", "greater than or equal to 1"),
    ("2001", "less than or equal to 2000"),
    ("12.5", "12 and 13"),
    ("", "can't be left empty"),
  )
  tab.type("Plates on the belt", typed)
  tab.press("tab")
  expect tab.screen()
    .lines()
    .any(it => it.starts_with("Plates on the belt") and it.contains(reason))
  expect tab.value("Plates on the belt") == "40" and tab.count(css(".plate")) == 40
  expect saved_plan(tab) == plan and tab.is_disabled("Undo")
}

test "Fill the belt stays under the pointer as its field comes and goes" {
  tab = open_plan(box())
  tab.resize(1280, 900)
  before = tab.bounding_box("Fill the belt")
  tab.click("Fill the belt")
  expect tab.bounding_box("Fill the belt") == before
}

test "more plates than fit aren't put out, and the verdict says so" {
  tab = open_plan(with_plates(box(), 107))
  accepted = verdict(tab)
  expect accepted.ends_with("closes the loop.") and tab.count(css(".has-warning")) == 0

  (wanted, written) = each((108, "108"), (2000, "2,000"))
  enter(tab, "Plates on the belt", "{wanted}")
  expect verdict(tab) == "{accepted} But there's room for only 107 of the {written} plates."
  expect spacing_shown(tab) == ["160 mm", "2 links · 107 plates", wait_line("0:02")]
  expect tab.count(css(".plate")) == 107 and tab.count(css(".has-warning")) == 1
  expect saved_plan(tab) == with_plates(box(), wanted)

  tab.click("Fill the belt")
  expect verdict(tab) == accepted and tab.count(css(".has-warning")) == 0
}

test "a tighter bend leaves room for fewer plates, and the rest come back with a wider one" {
  tab = open_plan(with_plates(box(), 100))
  tab.focus("Corner A")

  // The loop is now 216 links, and plates need three on this bend.
  enter(tab, "Bend radius", "200")
  expect verdict(tab).ends_with(" But there's room for only 72 of the 100 plates.")
  expect figure(tab, "spacing") == ["240 mm", "3 links · 72 plates"]
  expect tab.count(css(".plate")) == 72 and tab.value("Plates on the belt") == "100"

  enter(tab, "Bend radius", "500")
  expect figure(tab, "spacing") == ["160 mm", "2 or 3 links · 100 plates"]
  expect tab.count(css(".plate")) == 100 and verdict(tab).ends_with("closes the loop.")
}

test "a rejected belt carries none of the plates that are wanted, and says nothing of them" {
  tab = open_plan(with_plates(box(), 2000))
  enter(tab, "Room depth", "5000")
  expect verdict(tab) == "Rejected. The belt runs into a wall."
  expect spacing_shown(tab) == ["–", ""] and tab.count(css(".plate")) == 0
}

test "the largest layout has as many plates drawn as its note says" {
  set_time_limit(120s)
  plan = fine_comb(2000)
  links = checked_survey(plan).chain()?.links else panic("the comb doesn't close")
  expect 5 * 2000 < links < 6 * 2000

  tab = open_plan(plan)
  tab.click("Pause")
  expect figure(tab, "spacing") == ["102.05 mm", "5 or 6 links · 2,000 plates"]
  expect tab.count(css(".plate")) == 2000
}
