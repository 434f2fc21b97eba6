// The board's size and its screws, as they're set under Board.
import test_tabs { css }
import ./page_helpers { enter, open_crossed }

with test_tabs

test "a smaller board takes its screws with it, and reports the parts that it leaves behind" {
  tab = open_crossed()
  tab.click("Board")
  enter(tab, "Width", "20")
  expect tab.value("Screw 1 X") == "15.00"
  expect tab.texts(css(".problem")) == ["R2 is over the board's edge"]
  tab.click("Add screw")
  enter(tab, "Screw 2 diameter", "12")
  expect tab.texts(css(".problem"))[0] == "R1 is in a screw's clear area"
  tab.click("Remove screw 2")
  expect tab.count(css(".problem")) == 1 and tab.count(css(".screw")) == 1
}
