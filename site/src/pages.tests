// What the page tests share.
import json
import test_tabs { BrowserTab, css, open_blank_tab }
import ./rules/helpers { oblong }
import ./rules/plan { Plan }

const storage_key = "sushi-belt-plan"

pub fn open_plan(plan: Plan) -> BrowserTab {
  tab = open_blank_tab()
  tab.store(:local, storage_key, json.encode(plan))

  // Every frame redraws the plates, so fewer of them make for quicker tests.
  tab.set_frame_rate(10)
  tab.visit("/")
  tab
}

// The oblong's figures are simple enough to work out by hand. See rules/survey.tests.
pub fn open_oblong() -> BrowserTab { open_plan(oblong()) }

pub fn saved_plan(tab: BrowserTab) -> Plan {
  json.decode<Plan>(tab.stored(:local, storage_key) else panic("nothing is saved"))
}

pub fn enter(tab: BrowserTab, field: Str, text: Str) {
  tab.type(field, text)
  tab.press("enter")
}

// A figure and the note beneath it.
pub fn figure(tab: BrowserTab, id: Str) -> List<Text> { tab.texts(css("#{id} dd")) }

pub fn verdict(tab: BrowserTab) -> Text { tab.texts(css("#verdict")).join("") }
