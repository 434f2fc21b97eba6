// What a mouse can do or find out, the keyboard alone has to as well.
import test_tabs { BrowserTab, css }
import ./page_helpers { open_crossed, stored_design }
import ./rules/pose { Pose }

with test_tabs

test "a part that isn't the last on the board can be given a position from the keyboard" {
  tab = open_crossed()
  tab.focus("R1 on the board")
  tab.press("x")
  expect tab.is_focused("X") and tab.texts(css(".identity strong")) == ["R1"]
}

test "a group's threads light up while its row has the focus" {
  tab = open_crossed()
  tab.click("Connections")
  tab.focus("Edit B")
  expect tab.count(css(".thread.lit")) == 2
}

test "a group's threads don't stay lit once its list has gone" {
  tab = open_crossed()
  tab.click("Connections")
  tab.hover("Edit A")
  expect tab.count(css(".thread.faint")) == 2
  tab.press_in("Connections", "right")
  expect tab.count(css(".thread.faint")) == 0
}
