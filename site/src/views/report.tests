import test_tabs { css }
import ../pages { enter, figure, open_oblong, open_plan }
import ../rules/helpers { box, oblong, with_plates }
import ../rules/survey { Survey }
import ../samples { Sample }
import ./pointers { point_at }

with test_tabs

test "the close-up shows the gap at the pitch, and why a link closer won't do" {
  tab = open_oblong()

  // On a radius of 500 mm, 228.6 mm is a chord of 226.6 mm, and 152.4 mm is one of 151.8 mm.
  expect tab.texts(css("figcaption > *"))
    == ["3 links apart", "76.6 mm clear", "2 links apart", "1.8 mm is too fine a gap"]
  enter(tab, "Plate size", "160")
  expect tab.texts(css(".too-close span")) == ["Overlap by 8.2 mm"]
}

test "the close-up follows the tightest bend" {
  tab = open_oblong()
  tab.focus("Corner C")
  enter(tab, "Bend radius", "300")
  expect tab.has_text(css("#tightest"), "Bend C is the tightest, at a radius of 300 mm.")
}

test "the advice on widening the bends is right to the millimetre" {
  tab = open_oblong()
  expect tab.has_text(
    css("#advice"),
    "Widen every bend to 608 mm, and plates can ride a link closer.",
  )
  for corner in ["A", "B", "C", "D"] {
    tab.focus("Corner {corner}")
    enter(tab, "Bend radius", "608")
  }

  expect figure(tab, "spacing")[0] == "152.4 mm"
  expect tab.texts(css("#advice"))
    == ["Plates can ride as close as 2 links apart, down to a radius of 608 mm."]
  enter(tab, "Bend radius", "607")
  expect figure(tab, "spacing")[0] == "228.6 mm"
}

test "the advice says which spacing its radius is for, whether or not the belt is filled" {
  (plan, radius) = each(
    (with_plates(Sample.namba.plan(), 4), 293),
    (Sample.namba.plan(), 293),
    (Sample.tenma.plan(), 142),
  )
  expect open_plan(plan).texts(css("#advice"))
    == ["Plates can ride as close as 2 links apart, down to a radius of {radius} mm."]
}

test "however many plates are out, the advice is true of the spacing that it names" {
  set_time_limit(120s)
  var plan = box()
  plan.belt.link = each(31.75, 80.0, 200.0)
  wanted = each(2, 60, 2000)
  tab = open_plan(with_plates(plan, wanted))
  numbers = tab.texts(css("#advice"))[0].words().list().filter_map(word => word.to_int())
  [links, radius, ..] = numbers else panic("the advice doesn't name a spacing and a radius")

  // On a filled belt, a bend of that radius has that spacing, and a tighter one doesn't.
  for (tried, is_enough) in [(radius, true), (radius - 1, false)] {
    plan.route.corners[0].radius = tried
    expect (Survey(plan).service()?.pitch == some(links)) == is_enough
  }
}

test "a link that's longer than a plate has no closer spacing to show" {
  tab = open_oblong()
  enter(tab, "Link length", "200")
  expect tab.texts(css("figcaption strong")) == ["1 link apart"]
}

test "the pieces add up to the chain" {
  tab = open_oblong()
  enter(tab, "Link length", "100")
  expect tab.texts(css("#total")) == ["These add up to 15,100 mm, or 151 links of 100 mm."]
  cells = tab.texts(css("#pieces tbody td"))
  expect cells[..6] == ["Bend A", "90° right, R 500", "785.3", "Straight A–B", "", "4,979.2"]
  expect cells[21..] == ["Straight D–A", "Take-up", "1,000.4"]
  expect cells.chunks(3).map(row => row[2].replace(",", "").replace(".", "").to_int() else 0).sum()
    == 151_000
}

test "a rejected layout has no report to build from" {
  tab = open_oblong()
  enter(tab, "Room depth", "4000")
  expect tab.count(css(".report :is(table, figure)")) == 0
    and tab.count(css(".report .pending")) == 1
  expect tab.count(css(".report .panel")) == 0 and tab.bounding_box(css(".report")).height < 50.0
}

test "the plan stays under the pointer when a drag gets it rejected on a scrolled page" {
  tab = open_oblong()
  tab.resize(1366, 800)
  top = tab.bounding_box(css("#floor")).y
  tab.scroll_by(css("html"), 0.0, 148.0)
  point_at(tab, (7000, 4000))
  floor = tab.bounding_box(css("#floor"))
  expect floor.y.is_near(top - 148.0, 1.0)
  tab.pointer_down()
  point_at(tab, (4000, 1000))
  expect tab.count(css(".report .pending")) == 1 and tab.bounding_box(css("#floor")) == floor
  tab.pointer_up()
  expect tab.bounding_box(css(".report")).height < 50.0
}

test "the close-up's plates are as far apart as its caption says" {
  tab = open_oblong()
  enter(tab, "Plate size", "160")
  [left, right] = tab.bounding_boxes(css(".clash")) else panic("there aren't two plates")
  picture = tab.bounding_box(css(".too-close svg"))

  // The picture is 464 mm wide, and the centres are a chord of 151.8 mm apart.
  expect ((right.x - left.x) / picture.width * 464.0).is_near(151.8, 1.0)
}

test "a gap that's a little over the least isn't called too fine" {
  var plan = oblong()
  (plan.belt.plate, plan.belt.gap, plan.belt.link) = (300, 50, 80.0)
  plan.route.corners[1].radius = 230

  // Five links are a chord of 351.5 mm there, which the spacing's formula takes for 349.6 mm.
  expect open_plan(plan).texts(css(".too-close span")) == ["51.5 mm is too near the limit"]
}

test "the pieces add up to a chain whose length has hundredths" {
  tab = open_oblong()
  enter(tab, "Link length", "31.75")
  expect figure(tab, "links") == ["477", "15,144.75 mm"]
  expect tab.texts(css("#total")) == ["These add up to 15,144.75 mm, or 477 links of 31.75 mm."]

  // The take-up slides 1.58 mm west, and gathers what the other pieces lose by rounding.
  expect tab.texts(css("#pieces tbody td")).chunks(3).map(row => row[2])
    == ["785.3", "5,001.5", "785.3", "1,000.0", "785.3", "5,001.5", "785.3", "1,000.55"]
  tab.focus("Straight D–A")
  expect tab.has_text(css("#inspector"), "It's 1,000.55 mm between its bends.")
}
