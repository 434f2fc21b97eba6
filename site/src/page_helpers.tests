// The steps and readings that the page's tests share.
import json
import test_tabs { BrowserTab, becomes_true, css, open_tab, wait }
import ./rules/design { Design }
import ./rules/fixtures { crossed_design }

pub fn store_design(tab: BrowserTab, design: Design) {
  tab.store(:local, "design", json.encode(design))
}

// Another tab saves this design, and this one has time to hear of it.
pub fn save_elsewhere(tab: BrowserTab, design: Design) {
  store_design(tab, design)
  wait(1s)
}

pub fn open_with(design: Design) -> BrowserTab {
  tab = open_tab("/")
  save_elsewhere(tab, design)
  tab
}

pub fn open_crossed() -> BrowserTab { open_with(crossed_design()) }

pub fn stored_design(tab: BrowserTab) -> Design {
  json.try_decode<Design>(tab.stored(:local, "design") else "") else panic("a design is stored")
}

// The effort, the length, the crossings and the vias.
pub fn figures(tab: BrowserTab) -> Text { tab.texts(css(".figures dd"))[..4].join(" | ") }

pub fn effort(tab: BrowserTab) -> F64 {
  tab.texts(css(".figures dd"))[0].to_float() else panic("it's a number")
}

// The ends of each thread, as they're drawn once everything has come to rest.
pub fn threads(tab: BrowserTab) -> List<Text> {
  wait(1s)
  List.filled_by(tab.count(css(".thread")), i => {
    line = css(".thread:nth-of-type({i + 1})")
    ["x1", "y1", "x2", "y2"].map(end => tab.attribute(line, end) else "?").join(" ")
  })
}

// Points at a spot on the board, which is given in millimeters.
pub fn point_at(tab: BrowserTab, x: F64, y: F64) {
  tab.point_at(css("#drawing"), x * 100.0, y * -100.0)
}

// Presses at one spot on the board and goes to another, without letting go.
pub fn hold(tab: BrowserTab, from: (F64, F64), to: (F64, F64)) {
  point_at(tab, from.0, from.1)
  tab.pointer_down()
  point_at(tab, to.0, to.1)
}

pub fn drag(tab: BrowserTab, from: (F64, F64), to: (F64, F64)) {
  hold(tab, from, to)
  tab.pointer_up()
}

pub fn enter(tab: BrowserTab, field: Str, text: Str) {
  tab.type(field, text)
  tab.press("enter")
}

// Replaces the text of the list, which has to be open.
pub fn paste_list(tab: BrowserTab, text: Str) {
  tab.type("List", "")
  tab.paste("List", text)
}

pub fn add_to_list(tab: BrowserTab, lines: Str) {
  tab.click("Edit as list")
  paste_list(tab, "{tab.value("List")}\n{lines}")
  tab.click("Apply")
}

// Picks a pin in a group's form, by typing some of its name.
pub fn choose_pin(tab: BrowserTab, typed: Str, option: Str) {
  tab.type(css("#members"), typed)
  tab.click(css("[role=option]", text: option))
}

// Drops a file on the page, which then asks whether to open it.
pub fn offer_file(tab: BrowserTab, body: [u8]) {
  tab.add_file("offered.json", "application/json", body)
  tab.drop_files(css(".figures"), ["offered.json"])
}

pub const untangled_notice = "Untangled. Undo takes it all back."

// Untangle has to end within a minute, and the search after it has to find nothing more.
pub fn wait_until_untangled(tab: BrowserTab) {
  expect becomes_true(60s, () => tab.is_visible(untangled_notice))
  expect becomes_true(1s, () => not tab.is_visible("Looking for improvements…"))
  expect tab.is_disabled("Untangle")
}

pub fn untangle(tab: BrowserTab) {
  tab.set_frame_rate(4)
  tab.click("Untangle")
  wait_until_untangled(tab)
}
