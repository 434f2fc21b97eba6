import test_tabs { css }
import ./page_helpers { figures, open_crossed }

with test_tabs

test "the export has every part's position and side, in the table and in the file" {
  tab = open_crossed()
  tab.click("Select R1")
  for key in ["f", "shift+r", "right"] { tab.press(key) }
  tab.click("Export")
  cells = tab.texts(css("tbody td")).filter(cell => not cell.is_empty())
  expect cells.join(" ") == "J1 5.00 5.00 0 top R1 5.50 9.00 270 bottom R2 28.00 5.00 0 top"
  tab.click("Download CSV")
  file = tab.downloads()[0]
  expect file.name == "Test board positions.csv"
  expect file.body.utf8_lossy().lines()[1..]
    == ["J1,,5.00,5.00,0,top", "R1,,5.50,9.00,270,bottom", "R2,,28.00,5.00,0,top"]
}

test "a design that's saved can be opened after starting over, and other files are refused" {
  tab = open_crossed()
  tab.click("Save design")
  tab.add_file("mine.json", "application/json", tab.downloads()[0].body)
  tab.add_file("other.json", "application/json", "[1]".bytes)
  for step in ["New", "Empty board", "Replace"] { tab.click(step) }
  tab.drop_files(css(".stage"), ["other.json"])
  expect tab.is_visible("That file isn't a design that was saved here.")
    and tab.is_visible("0 parts")
  tab.drop_files(css(".stage"), ["mine.json"])
  tab.click("Replace")
  expect figures(tab) == "35.0 | 30.0 mm | 1 | 0"
}
