import codec
import json
import test_tabs { BrowserTab, css }
import ./pages { open_plan, saved_plan }
import ./rules/helpers { oblong }

with test_tabs

// Every way that the page has of replacing the whole plan.
type Way = menu | link

fn open_by(tab: BrowserTab, way: Way, sample: Sample) {
  match way {
    :menu => {
      tab.click("Layouts")
      tab.click(sample.title)
    }
    :link => tab.visit("/#plan={codec.base64_url(json.encode(sample.plan()))}")
  }
}

test "the owner's work is replaced only once they've agreed, however little of it there is" {
  set_time_limit(120s)
  var altered = Sample.stall.plan()
  altered.belt.speed += 1
  work = each(oblong(), altered)
  way = each(Way.all)
  tab = open_plan(work)
  open_by(tab, way, :stall)
  expect saved_plan(tab) == work
  tab.click("Cancel")
  expect saved_plan(tab) == work

  open_by(tab, way, :stall)
  tab.click("Open")
  expect saved_plan(tab) == Sample.stall.plan()
  tab.click("Undo")
  expect saved_plan(tab) == work
}

test "a sample that hasn't been touched is replaced without a question" {
  set_time_limit(120s)
  tab = open_plan(Sample.refit.plan())
  open_by(tab, each(Way.all), :stall)
  expect saved_plan(tab) == Sample.stall.plan() and tab.count(css("dialog")) == 0
}
