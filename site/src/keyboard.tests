// What a mouse can do or find out, the keyboard alone has to as well.
import test_tabs { css }
import ./page_helpers { open_crossed, stored_design }
import ./rules/fixtures { crossed_design }
import ./rules/pose { Pose }

with test_tabs

test "a part that isn't the last on the board can be given a position from the keyboard" {
  tab = open_crossed()
  tab.focus("R1 on the board")
  tab.press("x")
  expect tab.is_focused("X") and tab.texts(css(".identity strong")) == ["R1"]
}

test "each part can be put at an exact position by keys alone, from the list or the board" {
  (part, name) = each((0, "J1"), (1, "R1"), (2, "R2"))
  tab = open_crossed()
  tab.press_in(each("Select {name}", "{name} on the board"), "enter")
  if name == "J1" {
    tab.press("x")
    expect tab.is_visible("J1 is pinned. Unpin it to move it.")
    tab.press("p")
  }

  tab.press("x")
  tab.type(css(":focus"), "12.54")
  tab.press("tab")
  tab.type(css(":focus"), "20.32")
  tab.press("enter")
  var expected = crossed_design().poses
  expected[part] = Pose { x: 1254, y: 2032 }
  expect stored_design(tab).poses == expected
}
