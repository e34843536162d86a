// What the page tests share.
import json
import test_tabs { BrowserTab, css, open_blank_tab }
import ./rules/helpers { oblong }
import ./rules/plan { Plan }

pub const storage_key = "sushi-belt-plan"

pub table Screen | width: Int | height: Int {
  phone          | 390        | 844
  tablet         | 1180       | 820
}

pub fn open_plan(plan: Plan) -> BrowserTab { visit_with(open_blank_tab(), plan) }

// Opens it on a touch screen.
pub fn open_on(screen: Screen, plan: Plan) -> BrowserTab {
  tab = open_blank_tab()
  tab.add_touch_screen()
  tab.resize(screen.width, screen.height)
  visit_with(tab, plan)
}

fn visit_with(tab: BrowserTab, plan: Plan) -> BrowserTab {
  tab.store(:local, storage_key, json.encode(plan))

  // Every frame redraws the plates, so fewer of them make for quicker tests.
  tab.set_frame_rate(10)
  tab.visit("/")
  tab
}

// The oblong's figures are simple enough to work out by hand. See rules/survey.tests.
pub fn open_oblong() -> BrowserTab { open_plan(oblong()) }

pub fn saved_plan(tab: BrowserTab) -> Plan {
  json.decode<Plan>(tab.stored(:local, storage_key) else panic("nothing is saved"))
}

pub fn enter(tab: BrowserTab, field: Str, text: Str) {
  tab.type(field, text)
  tab.press("enter")
}

pub fn chosen(tab: BrowserTab) -> Text { tab.name_of(css(".grip.chosen")) }

// A figure and the note beneath it.
pub fn figure(tab: BrowserTab, id: Str) -> List<Text> { tab.texts(css("#{id} dd")) }

// Several figures without their notes, such as "214 22 2:30".
pub fn figures(tab: BrowserTab, ids: [Str] = ["links", "seats", "wait"]) -> Text {
  ids.map(id => figure(tab, id)[0]).join(" ")
}

pub fn verdict(tab: BrowserTab) -> Text { tab.texts(css("#verdict")).join("") }

// The seat that has this number, or else something that's drawn in it.
pub fn seat_css(number: Int, inside: Str = "") -> Text {
  css("[aria-label^='Seat {number},'] {inside}".trim())
}
