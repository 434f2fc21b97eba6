// The export's table, and its CSV.
import test_tabs { BrowserTab, css, open_tab, wait }
import ./page_helpers { enter, open_crossed, open_with }
import ./rules/fixtures { crossed_design, two_pin_part }
import ./rules/part { Part }
import ./rules/pose { Pose }

with test_tabs

test "the export has every part's position and side, in the table and in the file" {
  tab = open_crossed()
  tab.click("Select R1")
  for key in ["f", "shift+r", "right"] { tab.press(key) }
  tab.click("Export")
  cells = tab.texts(css("tbody td")).filter(cell => not cell.is_empty())
  expect cells.join(" ") == "J1 5.00 5.00 0 top R1 5.50 9.00 270 bottom R2 28.00 5.00 0 top"
  tab.click("Download CSV")
  file = tab.downloads()[0]
  expect file.name == "Test board positions.csv"
  expect file.body.utf8_lossy().lines()[1..]
    == ["J1,,5.00,5.00,0,top", "R1,,5.50,9.00,270,bottom", "R2,,28.00,5.00,0,top"]
}

test "a description reaches the table and the file as it was typed, under the right heading" {
  tab = open_crossed()
  tab.click("Edit R1")
  tab.type("Description", `10 kΩ, 0.1" pitch`)
  for step in ["Save", "Export", "Download CSV"] { tab.click(step) }
  expect tab.texts(css("thead th"))
    == ["Part", "Description", "X (mm)", "Y (mm)", "Rotation", "Side"]
  expect tab.texts(css("tbody tr"))[1] == `R1 10 kΩ, 0.1" pitch 5.00 9.00 0 top`
  expect tab.downloads()[0].text().split_text("\r\n").list() == [
    "\u{feff}Designator,Description,X (mm),Y (mm),Rotation,Side",
    "J1,,5.00,5.00,0,top",
    `R1,"10 kΩ, 0.1"" pitch",5.00,9.00,0,top`,
    "R2,,28.00,5.00,0,top",
    "",
  ]
}

test "a board with a blank name is downloaded as Board, and the export tells of its problem" {
  tab = open_tab("/")
  tab.click("Board")
  enter(tab, "Board name", "   ")
  for step in ["Save design", "Export"] { tab.click(step) }
  expect tab.is_visible("This arrangement still has 1 problem.")
  tab.click("Download CSV")
  expect tab.downloads().map(file => file.name) == ["Board.json", "Board positions.csv"]
}

fn expect_export_fits(tab: BrowserTab) {
  tab.resize(1280, 800)
  tab.click("Export")
  wait(1s)
  for part in [".export", ".export .data-table", ".export th button", ".export td"] {
    expect not tab.overflows_horizontally(css(part))
  }
}

test "at 1280 pixels, the example's export shows each description whole, and all six columns" {
  tab = open_tab("/")
  expect_export_fits(tab)
  expect tab.is_visible("Humidity sensor") and tab.count(css("thead th")) == 6
}

test "the export table is sorted by a click on a heading" {
  tab = open_crossed()
  tab.click("Export")
  for _ in 0..2 { tab.click("Part") }
  expect tab.texts(css("tbody td:first-child")) == ["R2", "R1", "J1"]
}

test "the export fits with the widest of everything, and a long description wraps" {
  set_time_limit(120s)
  description = each("Low-dropout regulator, 3.3 V, ".repeat(8).trim(), "W".repeat(200))
  var design = crossed_design()
  design.board.resize(50_000, 50_000)
  for number in 10..each(11, 87) {
    part = Part { ..two_pin_part("WWWWWWWWWW{number}", none, none), description }
    design.add_part(part, Pose { x: 48_888, y: 500 * number, turn: :three_quarters, side: :bottom })
  }

  tab = open_with(design)
  expect_export_fits(tab)
  rows = tab.bounding_boxes(css("tbody tr"))
  expect rows[3].height > 2.0 * rows[0].height

  // However tall the rows are, the last can be scrolled to.
  tab.scroll_by(css(".export .data-table"), 0.0, 100_000.0)
  wait(1s)
  last = tab.bounding_box(css("tbody td", text: design.parts[design.parts.size - 1].name))
  expect last.overlaps(tab.bounding_box(css(".export .data-table")))
}
