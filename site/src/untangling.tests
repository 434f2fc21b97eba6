// Whatever interrupts Untangle has to stop it, and neither may write over the other's work.
import test_tabs { BrowserTab, open_tab, wait }
import ./page_helpers { figures, point_at, stored_design, untangle, untangled_notice }
import ./rules/design { Design }
import ./rules/examples { weather_badge }
import ./rules/pose { Pose }

with test_tabs

// Untangle has moved some parts, and has more to move.
fn start_untangling(tab: BrowserTab) {
  wait(1s)
  before = figures(tab)
  tab.click("Untangle")
  wait(1s)
  expect tab.is_visible("Stop") and figures(tab) != before
}

fn open_untangling() -> BrowserTab {
  tab = open_tab("/")
  tab.set_frame_rate(10)
  start_untangling(tab)
  tab
}

// Sees that nothing more happens, and returns what's saved.
fn design_at_rest(tab: BrowserTab) -> Design {
  (design, shown) = (stored_design(tab), figures(tab))
  wait(2s)
  expect stored_design(tab) == design and figures(tab) == shown
  expect tab.is_enabled("Untangle") and not tab.is_visible(untangled_notice)
  design
}

// Undoes the interruption and then Untangle, and returns the design that was between them.
fn undo_both(tab: BrowserTab) -> Design {
  tab.click("Undo")
  partway = design_at_rest(tab)
  tab.click("Undo")
  expect stored_design(tab) == weather_badge() and tab.is_disabled("Undo")
  expect partway != weather_badge()
  partway
}

test "a drag stops Untangle, and is a step of its own" {
  tab = open_untangling()
  tab.hover("D1 on the board")
  tab.pointer_down()
  point_at(tab, 50.0, 20.0)
  held = figures(tab)
  wait(2s)
  expect figures(tab) == held
  point_at(tab, 52.0, 18.0)
  tab.pointer_up()
  dropped = design_at_rest(tab)
  var expected = undo_both(tab)
  expected.place(13, Pose { ..expected.poses[13], x: 5200, y: 1800 })
  expect dropped == expected
}

test "removing a part stops Untangle, and takes only that part" {
  part = each(0, 2, 14)
  tab = open_untangling()
  tab.click("Remove {weather_badge().parts[part].name}")
  removed = design_at_rest(tab)
  var expected = undo_both(tab)
  expected.remove_part(part)
  expect removed == expected
}

test "a part that's pinned during Untangle isn't moved by it, then or later" {
  set_time_limit(120s)
  tab = open_untangling()
  for step in ["Select D1", "Pin"] { tab.click(step) }
  pinned = design_at_rest(tab)
  untangle(tab)
  expect stored_design(tab).poses != pinned.poses
  for part in [0, 1, 13] { expect stored_design(tab).poses[part] == pinned.poses[part] }
}

test "Undo stops Untangle and takes it back, even as the first step, and Redo brings that back" {
  tab = open_untangling()
  reached = figures(tab)
  if each(true, false) { tab.press("ctrl+z") } else { tab.click("Undo") }
  expect design_at_rest(tab) == weather_badge() and tab.is_disabled("Undo")
  tab.click("Redo")
  expect design_at_rest(tab) != weather_badge() and figures(tab) == reached
}

test "Undo during Untangle leaves the step before it" {
  tab = open_tab("/")
  tab.click("Remove D2")
  removed = stored_design(tab)
  start_untangling(tab)
  tab.click("Undo")
  expect design_at_rest(tab) == removed
}

test "another tab's save stops Untangle, and isn't written over" {
  other = open_tab("/")
  tab = open_untangling()
  other.click("Remove U1")
  var expected = weather_badge()
  expected.remove_part(2)
  wait(100ms)
  expect design_at_rest(tab) == expected
  expect figures(tab) == figures(other) and tab.is_visible("14 parts") and tab.is_disabled("Undo")
}

test "if two tabs untangle at once, the first to save stops the other" {
  (first, second) = (open_untangling(), open_untangling())
  first.click("Stop")
  reached = figures(first)
  wait(100ms)
  expect design_at_rest(second) != weather_badge()
  expect figures(first) == reached and figures(second) == reached
}
