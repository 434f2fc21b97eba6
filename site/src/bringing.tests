// While Bring partners is on, a part takes its close partners along.
import random
import test_tabs { BrowserTab, css, open_tab, wait }
import ./page_helpers { drag, enter, hold, open_with, point_at, stored_design, threads }
import ./rules/arrangement { gap_of }
import ./rules/design { Design }
import ./rules/examples { weather_badge }
import ./rules/fixtures { crossed_design, two_pin_part }
import ./rules/millimeters
import ./rules/pose { Pose }

with test_tabs

fn open_bringing(design: Design = weather_badge()) -> BrowserTab {
  tab = open_with(design)
  tab.set_frame_rate(4)
  tab.click("Bring partners")
  tab
}

// The parts that have a partner's mark. Each mark is drawn just before its part's name.
fn marked(tab: BrowserTab) -> List<Text> { tab.texts(css(".partner + .name-tag")) }

// Each part that isn't as the badge opens, such as "U1 36 25 180° top".
fn moved(tab: BrowserTab) -> List<Text> {
  (design, start) = (stored_design(tab), weather_badge())
  var found = List<Text>()
  for i, pose in design.poses {
    if pose == start.poses[i] { continue }
    center = "{millimeters.exact(pose.x)} {millimeters.exact(pose.y)}"
    found.push("{design.parts[i].name} {center} {pose.turn.degrees}° {pose.side.name}")
  }

  found
}

// Where a part is drawn, in hundredths of a millimeter, as in "3100 2200".
fn drawn_at(tab: BrowserTab, name: Str) -> Text {
  transform = tab.attribute(css("[aria-label='{name} on the board'] .footprint"), "transform")
  (transform else "").cut(')').0.replace("translate(", "")
}

fn with_pinned(name: Str) -> Design {
  var design = weather_badge()
  design.parts[design.find(name) else panic("no such part")].is_pinned = true
  design
}

test "the switch starts off, B works it too, and it's neither saved nor a step for Undo" {
  tab = open_with(weather_badge())
  tab.click("Select U1")
  expect not tab.is_checked("Bring partners") and marked(tab).is_empty()
  tab.click("Bring partners")
  expect marked(tab) == ["Y1", "C2"]
  tab.press("b")
  expect not tab.is_checked("Bring partners") and marked(tab).is_empty()
  tab.press("b")
  expect tab.is_checked("Bring partners") and tab.is_disabled("Undo")
  expect stored_design(tab) == weather_badge()
  tab.reload()
  expect not tab.is_checked("Bring partners")
}

test "Help tells of B, and opens at its top though it's taller than the window" {
  tab = open_tab("/")
  tab.resize(1280, 800)
  tab.click("Help")
  expect tab.bounding_box(css("dialog h2")).y > tab.bounding_box(css("dialog")).y
  expect tab.has_text(css("dl.shortcuts"), "Bring partners, on or off")
  expect tab.has_text(css("dialog"), "B switches it.")
}

test "the marks follow the selection and the pairs" {
  tab = open_bringing()
  expect marked(tab).is_empty()
  tab.click("Select R1")
  expect marked(tab).is_empty()
  tab.click("Select C1")
  expect marked(tab) == ["U2"]
  tab.click("Select Y1")
  expect marked(tab) == ["U1", "C2"]
  for step in ["Pairs", "Release U1 and C2"] { tab.click(step) }
  expect marked(tab) == ["U1"]
  tab.press("escape")
  expect marked(tab).is_empty()
}

test "a pinned part isn't marked, nor is one beyond it, and it has no partners itself" {
  tab = open_bringing(with_pinned("C2"))
  tab.click("Select Y1")
  expect marked(tab) == ["U1"]
  tab.click("Select C2")
  expect marked(tab).is_empty()
  for step in ["Unpin", "Select U1", "Pin", "Select Y1"] { tab.click(step) }
  expect marked(tab).is_empty()
}

test "the switch is in view with the board, in a wide window or a narrow one" {
  tab = open_tab("/")
  width = each(1280, 390)
  tab.resize(width, 800)
  (board, switch) = (tab.bounding_box(css("#drawing")), tab.bounding_box("Bring partners"))
  expect 0.0 <= board.y and board.y + board.height <= switch.y <= 800.0 - switch.height
  expect 0.0 <= switch.x <= F64(width) - switch.width
  expect not tab.overflows_horizontally(css("html"))
}

test "a drag takes the partners and their threads along, as one step" {
  set_time_limit(120s)
  tab = open_bringing()
  for step in ["Select U1", "Pairs"] { tab.click(step) }
  expect marked(tab) == ["Y1", "C2"]
  (gaps, threads_before) = (tab.texts(css(".rows small")), threads(tab))
  hold(tab, (31.0, 22.0), (36.0, 25.0))

  // This is the one from U1's XIN to Y1's.
  expect threads_before.has("3205 1715 3915 1600")
  expect threads(tab).has("3705 2015 4415 1900")
  tab.pointer_up()
  expect moved(tab) == ["U1 36 25 180° top", "Y1 46.5 19 0° top", "C2 28 9.5 0° top"]
  expect gaps.size == 3 and tab.texts(css(".rows small")) == gaps
  tab.click("Undo")
  expect moved(tab).is_empty() and tab.is_disabled("Undo") and tab.is_checked("Bring partners")
  wait(1s)
  tab.press("b")
  expect marked(tab).is_empty()
  drag(tab, (31.0, 22.0), (36.0, 25.0))
  expect moved(tab) == ["U1 36 25 180° top"]
}

test "a nudge or a typed position moves them all, from any of them, as one step" {
  tab = open_bringing()
  tab.click("Select Y1")
  tab.press("up")
  nudged = moved(tab)
  expect nudged == ["U1 31 22.5 180° top", "Y1 41.5 16.5 0° top", "C2 23 7 0° top"]
  enter(tab, "X", "40.25")
  expect moved(tab) == ["U1 29.75 22.5 180° top", "Y1 40.25 16.5 0° top", "C2 21.75 7 0° top"]
  tab.click("Undo")
  expect moved(tab) == nudged
  tab.click("Undo")
  expect moved(tab).is_empty() and tab.is_disabled("Undo")
}

test "a drag stops where the first of them reaches the edge, and slides along it" {
  tab = open_bringing()
  drag(tab, (31.0, 22.0), (35.0, 5.0))
  stopped: List<Text> = ["U1 35 16.6 180° top", "Y1 45.5 10.6 0° top", "C2 27 1.1 0° top"]
  expect moved(tab) == stopped and not tab.has_text(css("[aria-label=Checks]"), "edge")
  tab.press("down")
  expect moved(tab) == stopped
  tab.click("Undo")
  expect moved(tab).is_empty() and tab.is_disabled("Undo")
}

test "a flip takes one part, and a turn swings them all round the selected one" {
  tab = open_bringing()
  for step in ["Select C2", "Flip", "Select U1"] { tab.click(step) }
  expect moved(tab) == ["C2 23 6.5 0° bottom"]
  tab.press("r")
  expect moved(tab) == ["U1 31 22 270° top", "Y1 37 32.5 90° top", "C2 46.5 14 90° bottom"]
  tab.click("Undo")
  expect moved(tab) == ["C2 23 6.5 0° bottom"]
  tab.click("Redo")
  for _ in 0..3 { tab.press("r") }
  expect moved(tab) == ["C2 23 6.5 0° bottom"]
}

test "a typed position may leave a partner overhanging, but not its center off the board" {
  tab = open_bringing()
  tab.click("Select U1")
  enter(tab, "Y", "16")
  typed = moved(tab)
  expect typed == ["U1 31 16 180° top", "Y1 41.5 10 0° top", "C2 23 0.5 0° top"]
  expect tab.is_visible("C2 is over the board's edge") and marked(tab) == ["Y1", "C2"]
  tab.press_in("U1 on the board", "down")
  expect moved(tab) == typed
  tab.press("left")
  nudged = moved(tab)
  expect nudged == ["U1 30.5 16 180° top", "Y1 41 10 0° top", "C2 22.5 0.5 0° top"]
  enter(tab, "Y", "15")
  expect moved(tab) == nudged and tab.value("Y") == "16.00"
  expect tab.is_visible("C2's center would be off the board, so nothing moved.")
}

test "a position that's off the board for the selected part itself names that part" {
  tab = open_bringing()
  tab.click("Select U1")
  enter(tab, "X", "99")
  expect tab.is_visible("U1's X must be from 0 to 60 mm.")
  expect moved(tab).is_empty() and tab.value("X") == "31.00"
}

test "a turn that would take a center off the board moves nothing" {
  tab = open_bringing()
  for step in ["Select C2", "Turn right"] { tab.click(step) }
  expect tab.is_visible("U1's center would be off the board, so nothing moved.")
  expect moved(tab).is_empty() and tab.is_disabled("Undo")
}

test "Escape cancels the drag for all of them, and a part with no partners goes alone" {
  tab = open_bringing()
  hold(tab, (49.0, 30.0), (46.0, 30.0))
  expect ["U2", "C1", "U1"].map(it => drawn_at(tab, it)) == ["4600 3000", "4500 3550", "3100 2200"]
  tab.press("escape")
  point_at(tab, 45.0, 30.0)
  tab.pointer_up()
  expect ["U2", "C1"].map(it => drawn_at(tab, it)) == ["4900 3000", "4800 3550"]
  expect moved(tab).is_empty() and tab.is_disabled("Undo")
  drag(tab, (52.0, 13.0), (50.0, 10.0))
  expect moved(tab) == ["R1 50 10 0° top"]
}

test "only the dragged part snaps, and a partner that began over an edge can go back there" {
  var design = weather_badge()
  design.place(2, Pose { x: 3113, y: 2200, turn: :half })
  design.place(8, Pose { x: 2307, y: 50 })
  tab = open_bringing(design)
  hold(tab, (31.13, 22.0), (35.0, 25.0))
  expect drawn_at(tab, "C2") == "2694 350"
  point_at(tab, 35.0, 15.0)
  tab.pointer_up()
  expect moved(tab) == ["U1 35 22 180° top", "Y1 45.37 16 0° top", "C2 26.94 0.5 0° top"]
}

test "with no partners, a part that's dragged from over an edge is pulled in, as usual" {
  var design = weather_badge()
  design.place(9, Pose { x: 5950, y: 1300 })
  tab = open_bringing(design)
  drag(tab, (59.0, 13.0), (59.0, 16.0))
  expect moved(tab) == ["R1 57.8 16 0° top"]
}

test "a pinned partner stays, and dragging a pinned part moves nothing" {
  tab = open_bringing(with_pinned("C2"))
  drag(tab, (23.0, 6.5), (25.0, 10.0))
  tab.press("up")
  expect moved(tab).is_empty()

  // Nor does it hold the others back from the edge.
  drag(tab, (31.0, 22.0), (31.0, 12.0))
  expect moved(tab) == ["U1 31 12 180° top", "Y1 41.5 6 0° top"]
}

test "a drag keeps the parts that it began with, whatever B does meanwhile" {
  tab = open_bringing()
  hold(tab, (49.0, 30.0), (47.0, 30.0))
  tab.press("b")
  expect marked(tab) == ["C1"] and not tab.is_checked("Bring partners")
  point_at(tab, 46.0, 30.0)
  tab.pointer_up()
  expect moved(tab) == ["U2 46 30 0° top", "C1 45 35.5 0° top"] and marked(tab).is_empty()
  hold(tab, (46.0, 30.0), (44.0, 30.0))
  tab.press("b")
  point_at(tab, 43.0, 30.0)
  tab.pointer_up()
  expect moved(tab) == ["U2 43 30 0° top", "C1 45 35.5 0° top"] and marked(tab) == ["C1"]
}

test "a turn in the middle of a drag swings them all, and the edge then stops their new shape" {
  tab = open_bringing()
  hold(tab, (31.0, 22.0), (33.0, 22.0))
  tab.press("r")
  point_at(tab, 55.0, 22.0)
  tab.pointer_up()
  turned = moved(tab)
  expect turned == ["U1 43.4 22 270° top", "Y1 49.4 32.5 90° top", "C2 58.9 14 90° top"]
  hold(tab, (43.4, 22.0), (30.0, 22.0))
  for key in ["r", "escape"] { tab.press(key) }
  tab.pointer_up()
  expect moved(tab) == turned
  tab.click("Undo")
  expect moved(tab).is_empty() and tab.is_disabled("Undo")
}

test "after a turn in a drag, they stop short of where it began if they no longer fit there" {
  tab = open_bringing()

  // U1 stops them at the top, and the turn then leaves Y1 0.5 mm over the bottom edge.
  hold(tab, (23.0, 6.5), (23.0, 24.0))
  tab.press("shift+r")
  point_at(tab, 23.0, 6.5)
  tab.pointer_up()
  expect moved(tab) == ["U1 38.5 13 90° top", "Y1 32.5 2.5 270° top", "C2 23 21 270° top"]
}

test "random keys move no pinned or unlinked part, and never change the gap between partners" {
  set_time_limit(120s)

  // R1 is tied to R2 and to the pinned J1, and R3 only to J1.
  var start = crossed_design()
  start.add_part(two_pin_part("R3", none, none), Pose { x: 2000, y: 2000 })
  start.place(2, Pose { x: 1100, y: 150, side: :bottom })
  for (one, other) in [(0, 1), (1, 2), (0, 3)] { start.keep_close(one, other, 500) }
  tab = open_bringing(start)
  keys = ["left", "right", "up", "down", "r", "shift+r"]
  var rng = random.new(each(1, 2, 3))
  for _ in 0..80 {
    (part, key) = (rng.below(4), keys[rng.below(keys.size)])
    before = stored_design(tab)
    tab.press_in("{start.parts[part].name} on the board", key)
    after = stored_design(tab)
    expect after.poses[0] == before.poses[0]
    expect part == 1 or part == 2 or after.poses[1..3] == before.poses[1..3]
    expect part == 3 or after.poses[3] == before.poses[3]
    pair = start.close_pairs[1]
    expect gap_of(after, after.poses, pair) == gap_of(start, start.poses, pair)
    expect after.parts == start.parts and after.poses[1].turn == after.poses[2].turn
  }
}

test "a flip in the middle of a drag takes one part, which stays flipped as they all go on" {
  tab = open_bringing()
  hold(tab, (49.0, 30.0), (47.0, 30.0))
  tab.press("f")
  point_at(tab, 46.0, 30.0)
  tab.pointer_up()
  expect moved(tab) == ["U2 46 30 0° bottom", "C1 45 35.5 0° top"]
}
