import test_tabs { css }
import ../pages { enter, figure, figures, open_oblong, open_plan, seat_css, verdict }
import ../rules/helpers { fine_comb }
import ../samples { Sample }

with test_tabs

test "the figures are those worked out by hand" {
  tab = open_oblong()
  expect figure(tab, "links") == ["199", "15,163.8 mm"]
  expect figure(tab, "spacing") == ["228.6 mm", "3 links · 66 plates"]
  expect figure(tab, "laps") == ["14", "3:10 a lap"]
  expect verdict(tab)
    == "Accepted. Straight D–A slides 11.1 mm to add 22.2 mm, and the last link closes the loop."

  // The place settings are on a line that's 12,469 mm long, and start 250 mm along it.
  expect figure(tab, "seats") == ["20", "600 mm each"] and tab.count(css(".seat")) == 20

  // The belt is out of the kitchen for 11,571 mm, and the last stool is some 700 mm short of it.
  last = tab.attribute(seat_css(20, ".stool"), "cx")?.to_int() else 0
  expect (11_571 - (last - 2000) + 40) / 80 == 136
  expect figure(tab, "wait") == ["2:16", "from the kitchen"]
}

test "each measurement changes the figures that depend on it" {
  tab = open_oblong()
  enter(tab, "Link length", "100")
  expect figure(tab, "links") == ["151", "15,100 mm"]
  expect figure(tab, "spacing") == ["200 mm", "2 links · 75 plates"]
  enter(tab, "Plate size", "190")
  expect figure(tab, "spacing")[0] == "200 mm"
  enter(tab, "Least gap", "9")
  expect figure(tab, "spacing") == ["300 mm", "3 links · 50 plates"]
  enter(tab, "Belt speed", "100")
  expect figure(tab, "laps") == ["17", "2:31 a lap"]
  enter(tab, "Fresh for", "5")
  expect figure(tab, "laps")[0] == "1"
  enter(tab, "Seat width", "1200")
  expect figure(tab, "seats") == ["10", "1,200 mm each"]
}

test "each sample has the figures that the owner knows it by" {
  (sample, known) = each(
    (Sample.namba, "447 47 6:11"),
    (Sample.stall, "125 14 1:31"),
    (Sample.tenma, "353 38 2:18"),
  )
  tab = open_plan(sample.plan())
  expect figures(tab) == known
}

test "the longest spacing and note stay clear of the next figure, in a window of any width" {
  set_time_limit(120s)
  tab = open_plan(fine_comb(2))
  tab.click("Pause")
  expect figure(tab, "spacing")[1].size >= "5,000 or 5,001 links · 2 plates".size
  for width in [1280, 1000, 620, 360] {
    tab.resize(width, 800)
    expect not tab.overflows_horizontally(css(".figures > div"))
    expect not tab.overflows_horizontally(css(".figures"))
  }
}
