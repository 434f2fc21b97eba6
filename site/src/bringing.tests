// While Bring partners is on, a part takes its close partners along. The cases are the ticket's.
import test_tabs { BrowserTab, css, open_tab }
import ./page_helpers { open_with, stored_design }
import ./rules/design { Design }
import ./rules/examples { weather_badge }

with test_tabs

fn open_bringing(design: Design = weather_badge()) -> BrowserTab {
  tab = open_with(design)
  tab.set_frame_rate(4)
  tab.click("Bring partners")
  tab
}

// The parts that have a partner's mark. Each mark is drawn just before its part's name.
fn marked(tab: BrowserTab) -> List<Text> { tab.texts(css(".partner + .name-tag")) }

fn with_pinned(name: Str) -> Design {
  var design = weather_badge()
  design.parts[design.find(name) else panic("no such part")].is_pinned = true
  design
}

test "the switch starts off, B works it too, and it's neither saved nor a step for Undo" {
  tab = open_with(weather_badge())
  tab.click("Select U1")
  expect not tab.is_checked("Bring partners") and marked(tab).is_empty()
  tab.click("Bring partners")
  expect marked(tab) == ["Y1", "C2"]
  tab.press("b")
  expect not tab.is_checked("Bring partners") and marked(tab).is_empty()
  tab.press("b")
  expect tab.is_checked("Bring partners") and tab.is_disabled("Undo")
  expect stored_design(tab) == weather_badge()
  tab.reload()
  expect not tab.is_checked("Bring partners")
}

test "Help tells of B" {
  tab = open_tab("/")
  tab.click("Help")
  expect tab.has_text(css("dl.shortcuts"), "Bring partners, on or off")
  expect tab.has_text(css("dialog"), "B switches it.")
}

test "the marks follow the selection and the pairs" {
  tab = open_bringing()
  expect marked(tab).is_empty()
  tab.click("Select R1")
  expect marked(tab).is_empty()
  tab.click("Select C1")
  expect marked(tab) == ["U2"]
  tab.click("Select Y1")
  expect marked(tab) == ["U1", "C2"]
  for step in ["Pairs", "Release U1 and C2"] { tab.click(step) }
  expect marked(tab) == ["U1"]
  tab.press("escape")
  expect marked(tab).is_empty()
}

test "a pinned part isn't marked, nor is one beyond it, and it has no partners itself" {
  tab = open_bringing(with_pinned("C2"))
  tab.click("Select Y1")
  expect marked(tab) == ["U1"]
  tab.click("Select C2")
  expect marked(tab).is_empty()
  for step in ["Unpin", "Select U1", "Pin", "Select Y1"] { tab.click(step) }
  expect marked(tab).is_empty()
}

test "case 8: the switch is in view with the board, in a wide window or a narrow one" {
  tab = open_tab("/")
  width = each(1280, 390)
  tab.resize(width, 800)
  (board, switch) = (tab.bounding_box(css("#drawing")), tab.bounding_box("Bring partners"))
  expect 0.0 <= board.y and board.y + board.height <= switch.y <= 800.0 - switch.height
  expect 0.0 <= switch.x <= F64(width) - switch.width
  expect not tab.overflows_horizontally(css("html"))
}
