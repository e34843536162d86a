import test_tabs { BrowserTab, css }
import ../pages { enter, figure, open_oblong, open_plan, seat_css }
import ../rules/comparison { checked_survey }
import ../rules/helpers { comb, oblong }
import ../rules/plan { Kitchen }

with test_tabs

fn row(tab: BrowserTab, seat: Int) -> List<Text> {
  tab.texts(css("#waits tbody td"))[3 * (seat - 1)..3 * seat]
}

fn stool(tab: BrowserTab, seat: Int) -> (Int, Int) {
  target = seat_css(seat, ".stool")
  (tab.attribute(target, "cx")?.to_int() else -1, tab.attribute(target, "cy")?.to_int() else -1)
}

test "a seat's wait is its distance from the kitchen at the belt's speed" {
  tab = open_oblong()
  enter(tab, "Belt speed", "10")

  // The kitchen ends at x = 2,000. Distances run from the last 10 mm mark inside it, at x = 1,993.
  for seat in 1..=8 {
    expect stool(tab, seat).0 - 1993 == 260 + 600 * (seat - 1)
    metres = (0.26 + 0.6 * F64(seat - 1)).to_fixed(2)
    expect row(tab, seat) == ["{seat}", "{metres} m", "{seat - 1}:26"]
  }
}

test "a belt that comes back through the kitchen starts the wait again" {
  var plan = oblong()
  plan.room.kitchen = Kitchen { x: 3500, y: 0, width: 1000, depth: 6000 }
  tab = open_plan(plan)

  // Each end of the loop is out of the kitchen for 6,571 mm, which takes 82 seconds.
  expect figure(tab, "wait")[0] < "1:22"
  expect tab.texts(css("#waits .wait")).count(wait => wait == "0:03") == 2
}

test "the average is that of the seats' waits" {
  tab = open_oblong()
  var total = 0
  for seat in 1..=20 {
    name = tab.name_of(seat_css(seat))
    (minutes, seconds) = name.cut_last(' ').1?.cut(':') else panic("a seat has no wait")
    total += (minutes.to_int() else 0) * 60 + (seconds?.to_int() else 0)
  }

  expect tab.has_text(css("#mean-wait"), "takes {words.clock((total + 10) / 20)} on average")
}

test "pointing at a seat lights the belt from the kitchen to it" {
  tab = open_oblong()
  expect tab.count(css(".way")) == 0
  tab.hover(seat_css(3, ".stool"))
  way = tab.attribute(css(".way"), "d") else ""
  expect way.starts_with("M 3453.5 2000.0") and way.ends_with("L 1993.5 2000.0")
}

test "stools run from green to red, as the scale says" {
  tab = open_oblong()
  expect tab.attribute(seat_css(1, ".stool"), "fill") == some("oklch(0.82 0.12 133)")
  expect tab.attribute(seat_css(20, ".stool"), "fill") == some("oklch(0.82 0.12 25)")
  expect tab.has_text(css(".wait-scale"), "2:16")
}

test "every seat of the largest layout is drawn, counted and listed with its own wait" {
  set_time_limit(120s)
  seats = checked_survey(comb()).service()?.seats else panic("the comb was rejected")
  expect seats.size > 300

  tab = open_plan(comb())
  tab.click("Pause")
  expect figure(tab, "seats")[0] == "{seats.size}"
  expect tab.texts(css(".seat text")) == seats.map(seat => "{seat.number}")
  expect tab.texts(css("#waits tbody td")) == seats.flat_map(seat => [
    "{seat.number}",
    words.metres(seat.distance),
    words.clock(seat.wait),
  ])
  for number in [1, 150, seats.size] {
    at = seats[number - 1].spot.stool
    expect stool(tab, number) == (Int(at.x), Int(at.y))
  }
}
