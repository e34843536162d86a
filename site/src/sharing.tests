import test_tabs { css, open_tab }
import ./pages { enter, figure, open_oblong, saved_plan }
import ./rules/belt { Belt }
import ./rules/helpers { oblong }

test "any belt comes back from a link as it was" (shared: Belt) {
  plan = Plan { ..oblong(), belt: shared }
  expect read_plan(write_plan(plan)) == some(plan)
}

test "a link opens the same layout in another browser, and a reload keeps later changes"
    with test_tabs {
  set_time_limit(120s)
  tab = open_oblong()
  tab.click("Copy link")
  (_, fragment) = (tab.copied() else "").cut('#')
  friend = open_tab("/#{fragment else ""}", browser: "friend")
  expect saved_plan(friend) == oblong()
  enter(friend, "Link length", "100")
  friend.reload()
  expect figure(friend, "links")[0] == "151" and friend.count(css("dialog")) == 0
}

test "a link asks before it replaces saved work" with test_tabs {
  set_time_limit(120s)
  tab = open_oblong()
  enter(tab, "Link length", "100")
  tab.visit("/#plan={write_plan(oblong())}")
  answer = each("Open", "Cancel")
  tab.click(answer)
  expect figure(tab, "links")[0] == if answer == "Open" { "199" } else { "151" }
}

test "a link that's cut short or breaks a limit is turned away" with test_tabs {
  set_time_limit(120s)
  text = json.encode(oblong())
  damaged =
    each(text[..90], text.replace(`"take_up":3`, `"take_up":4`), text.replace("76.2", "0.0"))
  tab = open_tab("/#plan={codec.base64_url(damaged)}")
  expect tab.is_visible("That link is damaged, so it wasn't opened.")
  expect tab.is_disabled("Undo")
}
