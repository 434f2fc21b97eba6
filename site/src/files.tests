// Saving a design as a file, and opening one.
import json
import test_tabs { BrowserTab, css }
import ./page_helpers { figures, offer_file, open_crossed, open_with, stored_design }
import ./rules/design { Arrangement, ClosePair, Design }
import ./rules/fixtures { crossed_design }

with test_tabs

test "a design that's saved can be opened after starting over, and other files are refused" {
  tab = open_crossed()
  tab.click("Save design")
  for step in ["New", "Empty board", "Replace"] { tab.click(step) }
  offer_file(tab, "[1]".bytes)
  expect tab.is_visible("That file isn't a design that was saved here.")
    and tab.is_visible("0 parts")
  offer_file(tab, tab.downloads()[0].body)
  tab.click("Replace")
  expect figures(tab) == "35.0 | 30.0 mm | 1 | 0"
}

// A design can come from a file, or from the browser's storage.
fn open_from(is_file: Bool, design: Design) -> BrowserTab {
  if not is_file { return open_with(design) }
  tab = open_crossed()
  offer_file(tab, json.encode(design).bytes)
  tab.click("Replace")
  tab
}

test "two arrangements of one name are told apart, so that Forget takes only one" {
  var design = crossed_design()
  design.kept.push(Arrangement { name: "Neat", poses: design.poses })
  design.place(1, design.poses[1].turned(2))
  design.kept.push(Arrangement { name: "Neat", poses: design.poses })
  tab = open_from(each(true, false), design)
  expect tab.texts(css(".kept strong")) == ["Neat copy 1", "Neat"]
  tab.click("Forget Neat")
  expect stored_design(tab).kept == [Arrangement { name: "Neat copy 1", poses: design.poses }]
}

test "a close pair that's listed twice becomes one, with the tighter limit" {
  var design = crossed_design()
  for max_gap in [2500, 1000] {
    design.close_pairs.push(ClosePair { first: 0, second: 2, max_gap })
  }

  tab = open_from(each(true, false), design)
  tab.click("Pairs")
  expect tab.texts(css(".rows small")) == ["19 mm apart, of 10 allowed"]
  tab.click("Edit J1 and R2")
  tab.type("Largest gap (mm)", "20")
  tab.click("Save")
  expect tab.count(css(".problem")) == 0
}
