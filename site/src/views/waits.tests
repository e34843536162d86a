import test_tabs { BrowserTab, css }
import ../pages { enter, figure, open_oblong, open_plan, seat_css }
import ../rules/comparison { checked_survey }
import ../rules/helpers { oblong, route_through, with_plates }
import ../rules/plan { Door, Kitchen, Pillar, Plan, Room }

with test_tabs

fn row(tab: BrowserTab, seat: Int) -> List<Text> {
  tab.texts(css("#waits tbody td"))[3 * (seat - 1)..3 * seat]
}

fn stool(tab: BrowserTab, seat: Int) -> (Int, Int) {
  target = seat_css(seat, ".stool")
  (tab.attribute(target, "cx")?.to_int() else -1, tab.attribute(target, "cy")?.to_int() else -1)
}

test "a seat's wait is its distance from the kitchen at the belt's speed" {
  tab = open_oblong()
  enter(tab, "Belt speed", "10")

  // The kitchen ends at x = 2,000. Distances run from the last 10 mm mark inside it, at x = 1,993.
  for seat in 1..=8 {
    expect stool(tab, seat).0 - 1993 == 260 + 600 * (seat - 1)
    metres = (0.26 + 0.6 * F64(seat - 1)).to_fixed(2)
    expect row(tab, seat) == ["{seat}", "{metres} m", "{seat - 1}:26"]
  }
}

test "a belt that comes back through the kitchen starts the wait again" {
  var plan = oblong()
  plan.room.kitchen = Kitchen { x: 3500, y: 0, width: 1000, depth: 6000 }
  tab = open_plan(plan)

  // Each end of the loop is out of the kitchen for 6,571 mm, which takes 82 seconds.
  expect figure(tab, "wait")[0] < "1:22"
  expect tab.texts(css("#waits .wait")).count(wait => wait == "0:03") == 2
}

test "the average is that of the seats' waits" {
  tab = open_oblong()
  var total = 0
  for seat in 1..=20 {
    name = tab.name_of(seat_css(seat))
    (minutes, seconds) = name.cut_last(' ').1?.cut(':') else panic("a seat has no wait")
    total += (minutes.to_int() else 0) * 60 + (seconds?.to_int() else 0)
  }

  expect tab.has_text(css("#mean-wait"), "takes {words.clock((total + 10) / 20)} on average")
}

test "pointing at a seat lights the belt from the kitchen to it" {
  tab = open_oblong()
  expect tab.count(css(".way")) == 0
  tab.hover(seat_css(3, ".stool"))
  way = tab.attribute(css(".way"), "d") else ""
  expect way.starts_with("M 3453.5 2000.0") and way.ends_with("L 1993.5 2000.0")
}

test "stools run from green to red, as the scale says" {
  tab = open_oblong()
  expect tab.attribute(seat_css(1, ".stool"), "fill") == some("oklch(0.82 0.12 133)")
  expect tab.attribute(seat_css(20, ".stool"), "fill") == some("oklch(0.82 0.12 25)")
  expect tab.has_text(css(".wait-scale"), "2:16")
}

// Six arms of 16 m fill the largest room.
fn comb() -> Plan {
  var corners = List<(Int, Int)>()
  for arm in 0..6 {
    (west, y) = (if arm == 0 { 1000 } else { 3000 }, 1300 + 3300 * arm)
    corners.extend([
      (west, y),
      (18_800, y),
      (18_800, y + 900),
      (if arm == 5 { 1000 } else { 3000 }, y + 900),
    ])
  }

  kitchen = Kitchen { x: 0, y: 0, width: 1500, depth: 20_000 }
  pillars = [Pillar { x: 9000, y: 3400, size: 600 }]
  room = Room { width: 20_000, depth: 20_000, kitchen, pillars }
  Plan { room, route: route_through(corners, radius: 400, take_up: 23) }
}

test "every seat of the largest layout is drawn, counted and listed with its own wait" {
  set_time_limit(120s)
  seats = checked_survey(comb()).service?.seats else panic("the comb was rejected")
  expect seats.size > 300

  tab = open_plan(comb())
  tab.click("Pause")
  expect figure(tab, "seats")[0] == "{seats.size}"
  expect tab.texts(css(".seat text")) == seats.map(seat => "{seat.number}")
  expect tab.texts(css("#waits tbody td")) == seats.flat_map(seat => [
    "{seat.number}",
    words.metres(seat.distance),
    words.clock(seat.wait),
  ])
  for number in [1, 150, seats.size] {
    at = seats[number - 1].spot.stool
    expect stool(tab, number) == (Int(at.x), Int(at.y))
  }
}

test "the largest layout counts the seats that the model does, once it has doors" {
  set_time_limit(120s)
  var plan = comb()
  for edit corner in plan.route.corners { corner.x = min(corner.x, 18_000) }
  plan.room.doors =
    List.filled_by(4, i => Door { wall: :east, position: 1000 + 6000 * i, width: 2000 })
  plan.room.aisle = 450

  // The middle bay is widened, and the rest are too narrow to walk down.
  for corner in [12, 13] { plan.route.corners[corner].y += 200 }
  service = checked_survey(plan).service else panic("the comb was rejected")
  expect service.seats.size > 50 and service.cut_off.size > 200

  tab = open_plan(plan)
  tab.click("Pause")
  expect figure(tab, "seats")[0] == "{service.seats.size}"
  expect tab.count(css(".cut-off")) == service.cut_off.size
}

// The smallest plates and links, of which the largest layout has room for over 2,000.
fn fine_comb(wanted: Int) -> Plan {
  var plan = with_plates(comb(), wanted)
  (plan.belt.plate, plan.belt.gap, plan.belt.link) = (100, 1, 20.41)
  plan
}

test "the largest layout has as many plates drawn as its note says" {
  set_time_limit(120s)
  plan = fine_comb(2000)
  links = checked_survey(plan).chain?.links else panic("the comb doesn't close")
  expect 5 * 2000 < links < 6 * 2000

  tab = open_plan(plan)
  tab.click("Pause")
  expect figure(tab, "spacing") == ["102.05 mm", "5 or 6 links · 2,000 plates"]
  expect tab.count(css(".plate")) == 2000
}

test "the longest spacing and note stay clear of the next figure, in a window of any width" {
  set_time_limit(120s)
  tab = open_plan(fine_comb(2))
  tab.click("Pause")
  expect figure(tab, "spacing")[1].size >= "5,000 or 5,001 links · 2 plates".size
  for width in [1280, 1000, 620, 360] {
    tab.resize(width, 800)
    expect not tab.overflows_horizontally(css(".figures > div"))
    expect not tab.overflows_horizontally(css(".figures"))
  }
}
