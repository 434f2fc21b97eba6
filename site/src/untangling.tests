// Untangle: where it ends up, and then what stops it.
import test_tabs { BrowserTab, css, open_tab, wait }
import ./page_helpers {
  effort, figures, open_with, point_at, stored_design, untangle, untangled_notice,
}
import ./rules/arrangement { gap_of }
import ./rules/board { Screw }
import ./rules/design { Design }
import ./rules/examples { weather_badge }
import ./rules/fixtures { crossed_design, socket_and_chip, stranded_row }
import ./rules/pose { Pose }

with test_tabs

// It has to leave nothing for Checks to list.
fn untangle_cleanly(tab: BrowserTab) {
  untangle(tab)
  expect tab.texts(css(".problem")).is_empty()
}

test "untangling the example mends its problems and halves its effort" {
  set_time_limit(120s)
  tab = open_tab("/")
  wait(1s)
  expect tab.texts(css(".problem")) == ["C2 is 6.91 mm too far from U1"]
  before = effort(tab)
  untangle(tab)
  expect effort(tab) < before / 2.0 and tab.count(css(".problem")) == 0
}

test "the Weather badge's regulator isn't left stranded" {
  set_time_limit(120s)
  tab = open_tab("/")
  wait(1s)
  untangle_cleanly(tab)
  expect effort(tab) <= 330.0
  expect stored_design(tab).poses[..2] == weather_badge().poses[..2]
}

test "Untangle needs a kind of change to be ticked, and ends the example at an effort of 307.8" {
  set_time_limit(120s)
  tab = open_tab("/")
  for tactic in ["Turns", "Swaps", "Moves"] { tab.click(tactic) }
  wait(1s)
  expect tab.is_visible("Tick the kinds of change to look for.") and tab.is_disabled("Untangle")
  for tactic in ["Turns", "Swaps", "Moves"] { tab.click(tactic) }
  wait(1s)
  untangle_cleanly(tab)
  expect tab.texts(css(".figures dd")) == ["307.8", "267.8 mm", "8", "0", "40"]
  expect tab.is_visible(
    "No single change was found that helps. Try dragging a large part somewhere new."
  )
}

test "with Flips off, Untangle leaves every part on its side" {
  var design = crossed_design()
  design.place(1, Pose { x: 2800, y: 500, side: :bottom })
  design.place(2, Pose { x: 500, y: 900 })
  tab = open_with(design)
  untangle(tab)
  expect stored_design(tab).poses.map(pose => pose.side.name) == ["top", "bottom", "top"]
}

test "a part is brought along a strip of 300 by 10 mm, whichever way that lies" {
  j1 = Pose { x: 500, y: 500 }
  tab = open_with(
    each(
      socket_and_chip(30_000, 1000, j1, Pose { x: 29_000, y: 500 }),
      socket_and_chip(1000, 30_000, j1, Pose { x: 500, y: 29_000 }),
    )
  )
  expect effort(tab) >= 282.0
  untangle_cleanly(tab)
  expect effort(tab) <= 12.0
}

const by_the_edge = Pose { x: 500, y: 2000 }

test "a limit of 0.3 mm is met, and the pinned part stays where it is" {
  var design = socket_and_chip(6000, 4000, by_the_edge, Pose { x: 5000, y: 2000 })
  design.keep_close(0, 1, 30)
  tab = open_with(design)
  untangle_cleanly(tab)
  expect stored_design(tab).poses[0] == by_the_edge
  tab.click("Pairs")
  expect tab.texts(css(".rows small")) == ["0.3 mm apart, of 0.3 allowed"]
}

test "Untangle brings a close pair to its connection" {
  tab = open_with(stranded_row(["U1", "C1"]))
  untangle_cleanly(tab)
  expect effort(tab) <= 10.0
}

test "Untangle brings three parts that are linked through the middle one" {
  tab = open_with(stranded_row(["U1", "C1", "Y1"]))
  untangle_cleanly(tab)
  expect effort(tab) <= 12.0
}

test "a pinned partner isn't taken along, and still binds" {
  var design = stranded_row(["U1", "C1"])
  design.parts[2].is_pinned = true

  // U1 faces the wrong way, so that Untangle has something to do.
  design.place(1, design.poses[1].turned(2))
  tab = open_with(design)
  untangle_cleanly(tab)
  after = stored_design(tab)
  expect after.poses[2] == Pose { x: 5450, y: 2000 }
  expect gap_of(after, after.poses, after.close_pairs[0]) <= 100

  // The way that it faced at first, nothing helps.
  design.place(1, design.poses[1].turned(2))
  expect open_with(design).is_disabled("Untangle")
}

test "a pair finds its way round a screw" {
  var design = stranded_row(["U1", "C1"])
  design.board.screws.push(Screw { x: 1400, y: 2000, clear_diameter: 600 })
  tab = open_with(design)
  untangle_cleanly(tab)
  expect effort(tab) <= 15.0
}

test "untangling can be stopped, and is undone in one step" {
  tab = open_tab("/")
  wait(1s)
  before = figures(tab)
  tab.click("Untangle")
  wait(1s)
  tab.click("Stop")
  stopped_at = figures(tab)
  wait(2s)
  expect figures(tab) == stopped_at and stopped_at != before
  tab.click("Undo")
  expect figures(tab) == before
}

// Untangle has moved some parts, and has more to move. Whatever interrupts it then has to stop it,
// and neither may write over the other's work.
fn start_untangling(tab: BrowserTab) {
  wait(1s)
  before = figures(tab)
  tab.click("Untangle")
  wait(1s)
  expect tab.is_visible("Stop") and figures(tab) != before
}

fn open_untangling() -> BrowserTab {
  tab = open_tab("/")
  tab.set_frame_rate(10)
  start_untangling(tab)
  tab
}

// Sees that nothing more happens, and returns what's saved.
fn design_at_rest(tab: BrowserTab) -> Design {
  (design, shown) = (stored_design(tab), figures(tab))
  wait(2s)
  expect stored_design(tab) == design and figures(tab) == shown
  expect tab.is_enabled("Untangle") and not tab.is_visible(untangled_notice)
  design
}

// Undoes the interruption and then Untangle, and returns the design that was between them.
fn undo_both(tab: BrowserTab) -> Design {
  tab.click("Undo")
  partway = design_at_rest(tab)
  tab.click("Undo")
  expect stored_design(tab) == weather_badge() and tab.is_disabled("Undo")
  expect partway != weather_badge()
  partway
}

test "a drag stops Untangle, and is a step of its own" {
  tab = open_untangling()
  tab.hover("D1 on the board")
  tab.pointer_down()
  point_at(tab, 50.0, 20.0)
  held = figures(tab)
  wait(2s)
  expect figures(tab) == held
  point_at(tab, 52.0, 18.0)
  tab.pointer_up()
  dropped = design_at_rest(tab)
  var expected = undo_both(tab)
  expected.place(13, Pose { ..expected.poses[13], x: 5200, y: 1800 })
  expect dropped == expected
}

test "removing a part stops Untangle, and takes only that part" {
  part = each(0, 2, 14)
  tab = open_untangling()
  tab.click("Remove {weather_badge().parts[part].name}")
  removed = design_at_rest(tab)
  var expected = undo_both(tab)
  expected.remove_part(part)
  expect removed == expected
}

test "a part that's pinned during Untangle isn't moved by it, then or later" {
  set_time_limit(120s)
  tab = open_untangling()
  for step in ["Select D1", "Pin"] { tab.click(step) }
  pinned = design_at_rest(tab)
  untangle(tab)
  expect stored_design(tab).poses != pinned.poses
  for part in [0, 1, 13] { expect stored_design(tab).poses[part] == pinned.poses[part] }
}

test "Undo stops Untangle and takes it back, even as the first step, and Redo brings that back" {
  tab = open_untangling()
  reached = figures(tab)
  if each(true, false) { tab.press("ctrl+z") } else { tab.click("Undo") }
  expect design_at_rest(tab) == weather_badge() and tab.is_disabled("Undo")
  tab.click("Redo")
  expect design_at_rest(tab) != weather_badge() and figures(tab) == reached
}

test "Undo during Untangle leaves the step before it" {
  tab = open_tab("/")
  tab.click("Remove D2")
  removed = stored_design(tab)
  start_untangling(tab)
  tab.click("Undo")
  expect design_at_rest(tab) == removed
}

test "another tab's save stops Untangle, and isn't written over" {
  other = open_tab("/")
  tab = open_untangling()
  other.click("Remove U1")
  var expected = weather_badge()
  expected.remove_part(2)
  wait(100ms)
  expect design_at_rest(tab) == expected
  expect figures(tab) == figures(other) and tab.is_visible("14 parts") and tab.is_disabled("Undo")
}

test "if two tabs untangle at once, the first to save stops the other" {
  (first, second) = (open_untangling(), open_untangling())
  first.click("Stop")
  reached = figures(first)
  wait(100ms)
  expect design_at_rest(second) != weather_badge()
  expect figures(first) == reached and figures(second) == reached
}
