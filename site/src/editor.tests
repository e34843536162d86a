import codec
import json
import test_tabs { BrowserTab, css, open_tab }
import ./pages { enter, figure, open_oblong, open_plan, saved_plan, verdict }
import ./rules/helpers { oblong }

with test_tabs

// Every way that the page has of replacing the whole plan.
type Way = menu | link

fn open_by(tab: BrowserTab, way: Way, sample: Sample) {
  match way {
    :menu => {
      tab.click("Layouts")
      tab.click(sample.title)
    }
    :link => tab.visit("/#plan={codec.base64_url(json.encode(sample.plan()))}")
  }
}

test "the owner's work is replaced only once they've agreed, however little of it there is" {
  set_time_limit(120s)
  var altered = Sample.stall.plan()
  altered.belt.speed += 1
  work = each(oblong(), altered)
  way = each(Way.all)
  tab = open_plan(work)
  open_by(tab, way, :stall)
  expect saved_plan(tab) == work
  tab.click("Cancel")
  expect saved_plan(tab) == work

  open_by(tab, way, :stall)
  tab.click("Open")
  expect saved_plan(tab) == Sample.stall.plan()
  tab.click("Undo")
  expect saved_plan(tab) == work
}

test "a sample that hasn't been touched is replaced without a question" {
  set_time_limit(120s)
  tab = open_plan(Sample.refit.plan())
  open_by(tab, each(Way.all), :stall)
  expect saved_plan(tab) == Sample.stall.plan() and tab.count(css("dialog")) == 0
}

test "a look at a sample doesn't lose the owner's own layout" {
  tab = open_oblong()
  tab.click("Layouts")
  tab.click("Station stall")
  tab.reload()
  expect saved_plan(tab) == oblong()
}

test "shrinking the room pulls the loop in, and Undo puts it back" {
  tab = open_oblong()
  enter(tab, "Room width", "6000")
  expect saved_plan(tab).route.corners[1].x == 6000
  expect verdict(tab) == "Rejected. The belt runs into a wall."
  tab.click("Undo")
  expect saved_plan(tab) == oblong() and tab.value("Room width") == "10000"
  tab.click("Redo")
  expect saved_plan(tab).room.width == 6000 and tab.is_disabled("Redo")
}

test "the plan outlasts a reload, and another tab's change can't be undone from this one" {
  tab = open_oblong()
  enter(tab, "Counter depth", "500")
  tab.reload()
  expect tab.value("Counter depth") == "500"
  enter(tab, "Belt speed", "90")
  enter(open_tab("/"), "Belt speed", "70")
  expect tab.value("Belt speed") == "70" and tab.is_disabled("Undo")
}

test "the page goes on working when nothing can be saved" {
  tab = open_oblong()
  tab.set_storage_full(true)
  enter(tab, "Link length", "100")
  expect figure(tab, "links")[0] == "151"
}
