import json
import test_tabs { BrowserTab, css, open_tab, wait }
import ./page_helpers { figures, offer_file, open_crossed, open_with, stored_design }
import ./rules/design { Arrangement, ClosePair, Design }
import ./rules/fixtures { crossed_design, two_pin_part }
import ./rules/part { Part }
import ./rules/pose { Pose }

with test_tabs

test "the export has every part's position and side, in the table and in the file" {
  tab = open_crossed()
  tab.click("Select R1")
  for key in ["f", "shift+r", "right"] { tab.press(key) }
  tab.click("Export")
  cells = tab.texts(css("tbody td")).filter(cell => not cell.is_empty())
  expect cells.join(" ") == "J1 5.00 5.00 0 top R1 5.50 9.00 270 bottom R2 28.00 5.00 0 top"
  tab.click("Download CSV")
  file = tab.downloads()[0]
  expect file.name == "Test board positions.csv"
  expect file.body.utf8_lossy().lines()[1..]
    == ["J1,,5.00,5.00,0,top", "R1,,5.50,9.00,270,bottom", "R2,,28.00,5.00,0,top"]
}

test "a description reaches the table and the file as it was typed, under the right heading" {
  tab = open_crossed()
  tab.click("Edit R1")
  tab.type("Description", `10 kΩ, 0.1" pitch`)
  for step in ["Save", "Export", "Download CSV"] { tab.click(step) }
  expect tab.texts(css("thead th"))
    == ["Part", "Description", "X (mm)", "Y (mm)", "Rotation", "Side"]
  expect tab.texts(css("tbody tr"))[1] == `R1 10 kΩ, 0.1" pitch 5.00 9.00 0 top`
  expect tab.downloads()[0].text().split_text("\r\n").list() == [
    "\u{feff}Designator,Description,X (mm),Y (mm),Rotation,Side",
    "J1,,5.00,5.00,0,top",
    `R1,"10 kΩ, 0.1"" pitch",5.00,9.00,0,top`,
    "R2,,28.00,5.00,0,top",
    "",
  ]
}

fn expect_export_fits(tab: BrowserTab) {
  tab.resize(1280, 800)
  tab.click("Export")
  wait(1s)
  for part in [".export", ".export .data-table", ".export th button", ".export td"] {
    expect not tab.overflows_horizontally(css(part))
  }
}

test "at 1280 pixels, the example's export shows each description whole, and all six columns" {
  tab = open_tab("/")
  expect_export_fits(tab)
  expect tab.is_visible("Humidity sensor") and tab.count(css("thead th")) == 6
}

test "the export table is sorted by a click on a heading" {
  tab = open_crossed()
  tab.click("Export")
  for _ in 0..2 { tab.click("Part") }
  expect tab.texts(css("tbody td:first-child")) == ["R2", "R1", "J1"]
}

test "the export fits with the widest of everything, and a long description wraps" {
  set_time_limit(120s)
  description = each("Low-dropout regulator, 3.3 V, ".repeat(8).trim(), "W".repeat(200))
  var design = crossed_design()
  design.board.resize(50_000, 50_000)
  for number in 10..each(11, 87) {
    part = Part { ..two_pin_part("WWWWWWWWWW{number}", none, none), description }
    design.add_part(part, Pose { x: 48_888, y: 500 * number, turn: :three_quarters, side: :bottom })
  }

  tab = open_with(design)
  expect_export_fits(tab)
  rows = tab.bounding_boxes(css("tbody tr"))
  expect rows[3].height > 2.0 * rows[0].height

  // However tall the rows are, the last can be scrolled to.
  tab.scroll_by(css(".export .data-table"), 0.0, 100_000.0)
  wait(1s)
  last = tab.bounding_box(css("tbody td", text: design.parts[design.parts.size - 1].name))
  expect last.overlaps(tab.bounding_box(css(".export .data-table")))
}

test "a design that's saved can be opened after starting over, and other files are refused" {
  tab = open_crossed()
  tab.click("Save design")
  for step in ["New", "Empty board", "Replace"] { tab.click(step) }
  offer_file(tab, "[1]".bytes)
  expect tab.is_visible("That file isn't a design that was saved here.")
    and tab.is_visible("0 parts")
  offer_file(tab, tab.downloads()[0].body)
  tab.click("Replace")
  expect figures(tab) == "35.0 | 30.0 mm | 1 | 0"
}

// A design can come from a file, or from the browser's storage.
fn open_from(is_file: Bool, design: Design) -> BrowserTab {
  if not is_file { return open_with(design) }
  tab = open_crossed()
  offer_file(tab, json.encode(design).bytes)
  tab.click("Replace")
  tab
}

test "two arrangements of one name are told apart, so that Forget takes only one" {
  var design = crossed_design()
  design.kept.push(Arrangement { name: "Neat", poses: design.poses })
  design.place(1, design.poses[1].turned(2))
  design.kept.push(Arrangement { name: "Neat", poses: design.poses })
  tab = open_from(each(true, false), design)
  expect tab.texts(css(".kept strong")) == ["Neat copy 1", "Neat"]
  tab.click("Forget Neat")
  expect stored_design(tab).kept == [Arrangement { name: "Neat copy 1", poses: design.poses }]
}

test "a close pair that's listed twice becomes one, with the tighter limit" {
  var design = crossed_design()
  for max_gap in [2500, 1000] {
    design.close_pairs.push(ClosePair { first: 0, second: 2, max_gap })
  }

  tab = open_from(each(true, false), design)
  tab.click("Pairs")
  expect tab.texts(css(".rows small")) == ["19 mm apart, of 10 allowed"]
  tab.click("Edit J1 and R2")
  tab.type("Largest gap (mm)", "20")
  tab.click("Save")
  expect tab.count(css(".problem")) == 0
}
