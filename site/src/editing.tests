import json
import test_tabs { css, wait }
import ./page_helpers { figures, open_crossed, threads }
import ./rules/examples

with test_tabs

test "a new part is refused a taken name, and lands on a free spot" {
  tab = open_crossed()
  tab.click("Add part")
  tab.type("Name", "r1")
  tab.type("Width (mm)", "12.5")
  tab.type("Pins", "IN OUT GND")
  tab.click("Save")
  expect tab.is_visible("The name r1 is taken.")
  tab.type("Name", "")
  tab.click("Save")
  expect tab.texts(css(".rows strong")) == ["J1", "R1", "R2", "U1"]
  expect tab.attribute(css(".kind-chip .body"), "width") == "1250"
  expect tab.count(css(".kind-chip .pad")) == 3 and tab.count(css(".problem")) == 0
}

test "a part keeps its connections when it's changed, and takes its threads when it's removed" {
  tab = open_crossed()
  tab.click("Edit R1")
  tab.type("Name", "R9")
  tab.type("Pins", "2 1")
  tab.click("Save")
  expect figures(tab) == "28.0 | 28.0 mm | 0 | 0"
  tab.click("Remove R9")
  expect threads(tab) == ["650 500 2650 500"]
  for name in ["J1", "R2"] { tab.click("Remove {name}") }
  expect figures(tab) == "0.0 | 0.0 mm | 0 | 0"
}

test "another tab's save closes a form here, and can't be undone from here" {
  tab = open_crossed()
  tab.click("Remove R2")
  tab.click("Edit R1")
  tab.store(:local, "design", json.encode(examples.empty_board()))
  wait(1s)
  expect tab.count(css("dialog")) == 0 and tab.is_visible("0 parts") and tab.is_disabled("Undo")
}
