// What a mouse can do or find out, the keyboard alone has to as well.
import test_tabs { css }
import ./page_helpers { open_crossed, save_elsewhere, stored_design }
import ./rules/fixtures { crossed_design }
import ./rules/groups { regrouped }
import ./rules/pose { Pose }

with test_tabs

test "a part that isn't the last on the board can be given a position from the keyboard" {
  tab = open_crossed()
  tab.focus("R1 on the board")
  tab.press("x")
  expect tab.is_focused("X") and tab.texts(css(".identity strong")) == ["R1"]
}

test "each part can be put at an exact position by keys alone, from the list or the board" {
  (part, name) = each((0, "J1"), (1, "R1"), (2, "R2"))
  tab = open_crossed()
  tab.press_in(each("Select {name}", "{name} on the board"), "enter")
  if name == "J1" {
    tab.press("x")
    expect tab.is_visible("J1 is pinned. Unpin it to move it.")
    tab.press("p")
  }

  tab.press("x")
  tab.type(css(":focus"), "12.54")
  tab.press("tab")
  tab.type(css(":focus"), "20.32")
  tab.press("enter")
  var expected = crossed_design().poses
  expected[part] = Pose { x: 1254, y: 2032 }
  expect stored_design(tab).poses == expected
}

test "a group's threads light up while its row has the focus" {
  tab = open_crossed()
  tab.click("Connections")
  tab.focus("Edit B")
  expect tab.count(css(".thread.lit")) == 2
}

test "a group's threads don't stay lit once its list has gone" {
  tab = open_crossed()
  tab.click("Connections")
  tab.hover("Edit A")
  expect tab.count(css(".thread.faint")) == 2
  tab.press_in("Connections", "right")
  expect tab.count(css(".thread.faint")) == 0
}

type Leaving = moves_away | changes_list | group_goes

test "however a group was lit, and however its row is left, the threads go back to normal" {
  tab = open_crossed()
  tab.click("Connections")
  is_by_key = each(true, false)
  if is_by_key { tab.focus("Edit B") } else { tab.hover("Edit B") }
  expect (tab.count(css(".thread.lit")), tab.count(css(".thread.faint"))) == (2, 1)
  match each(Leaving.all) {
    :moves_away => if is_by_key { tab.focus("Help") } else { tab.hover("Help") }
    :changes_list => tab.press_in("Connections", "left")
    :group_goes => {
      var theirs = crossed_design()
      theirs.set_parts(regrouped(theirs.parts, "B", "B", []))
      save_elsewhere(tab, theirs)
    }
  }

  expect tab.count(css(".thread")) > 0 and tab.count(css(".thread.lit, .thread.faint")) == 0
}
