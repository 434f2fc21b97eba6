// Moving a part alone, or a screw. It goes only where the engineer's hand sends it.
import test_tabs { BrowserTab, css, open_blank_tab, open_tab, wait }
import ./page_helpers {
  drag, enter, figures, hold, open_crossed, open_with, point_at, store_design, stored_design,
  threads,
}
import ./rules/board { Screw }
import ./rules/design { Design }
import ./rules/fixtures { crossed_design }
import ./rules/pose { Pose }

with test_tabs

test "threads follow a part while it's dragged, and it stays on the board" {
  tab = open_crossed()
  hold(tab, (28.5, 5.0), (5.6, 14.1))
  expect threads(tab) == ["350 500 650 900", "650 500 350 900", "350 900 350 1400"]
  point_at(tab, 41.5, 5.0)
  tab.pointer_up()
  point_at(tab, 20.0, 20.0)
  tab.reload()
  expect figures(tab) == "45.0 | 40.0 mm | 1 | 0"
}

test "a part that's caught as it glides follows the pointer, but a mere click lets it go on" {
  tab = open_crossed()
  tab.click("Select R2")
  enter(tab, "X", "12")

  // Undo sends it back to 28 mm, and it hasn't set off yet.
  tab.click("Undo")
  hold(tab, (12.0, 5.0), (12.1, 5.1))
  expect (tab.value("X"), tab.value("Y")) == ("28.00", "5.00")
  point_at(tab, 15.0, 20.0)
  tab.pointer_up()
  expect (tab.value("X"), tab.value("Y")) == ("15.00", "20.00")
}

test "a pinned connector can't be dragged" {
  tab = open_crossed()
  drag(tab, (5.0, 5.0), (20.0, 20.0))
  expect figures(tab) == "35.0 | 30.0 mm | 1 | 0"
}

test "a screw can be dragged, and takes its clear area with it" {
  tab = open_crossed()
  drag(tab, (35.0, 25.0), (28.0, 8.0))
  expect tab.attribute(css(".screw"), "transform") == "translate(2800 800)"
  expect tab.texts(css(".problem")) == ["R2 is in a screw's clear area"]
}

test "a screw that's dragged past a corner stops 1.5 mm from both edges" {
  tab = open_tab("/")
  drag(tab, (4.0, 4.0), (-1.5, -1.5))
  expect stored_design(tab).board.screws[0] == Screw { x: 150, y: 150 }
}

test "turning and flipping carry the threads with their pins" {
  tab = open_crossed()
  tab.focus("R1 on the board")
  tab.click("Turn left")
  expect threads(tab) == ["350 500 500 1050", "650 500 500 750", "650 500 2650 500"]
  tab.press("shift+r")
  tab.press("f")
  expect threads(tab) == ["350 500 350 900", "650 500 650 900", "650 500 2650 500"]
  expect figures(tab) == "34.0 | 28.0 mm | 0 | 2"
  expect tab.count(css(".layer-through")) == 2
}

test "a drag with a turn in it is one step, and Escape cancels another" {
  tab = open_crossed()
  hold(tab, (28.0, 5.0), (18.0, 5.0))
  for _ in 0..2 { tab.press("r") }
  tab.pointer_up()
  expect figures(tab) == "28.0 | 23.0 mm | 1 | 0"
  tab.pointer_down()
  point_at(tab, 30.0, 15.0)
  tab.press("escape")
  point_at(tab, 30.0, 16.0)
  tab.pointer_up()
  expect figures(tab) == "28.0 | 23.0 mm | 1 | 0"
  tab.click("Undo")
  expect figures(tab) == "35.0 | 30.0 mm | 1 | 0" and tab.is_disabled("Undo")
  tab.click("Redo")
  expect figures(tab) == "28.0 | 23.0 mm | 1 | 0"
}

test "a part follows the pointer when the board is zoomed" {
  tab = open_crossed()
  tab.focus("R2 on the board")
  tab.type("Y", "15")
  tab.click("Zoom in")
  wait(1s)
  drag(tab, (28.0, 15.0), (20.0, 12.0))
  expect (tab.value("X"), tab.value("Y")) == ("20.00", "12.00")
}

test "a position can be typed or nudged, unless it's off the board or the part is pinned" {
  tab = open_crossed()
  tab.focus("R2 on the board")
  tab.press("left")
  expect tab.value("X") == "27.50"
  enter(tab, "X", "99")
  expect tab.is_visible("X must be from 0 to 40 mm.") and tab.value("X") == "27.50"
  tab.type("X", "10.2")
  tab.click("Pin")
  tab.press("r")
  expect tab.is_visible("R2 is pinned. Unpin it to move it.")
  expect figures(tab) == "17.2 | 12.2 mm | 1 | 0"
}

// R2 hangs 1.5 mm over the right edge, as a socket might.
fn overhanging() -> Design {
  var design = crossed_design()
  design.place(2, Pose { x: 3950, y: 500 })
  design
}

test "a part that was put over the edge stays there when it's clicked, or nudged along the edge" {
  tab = open_with(overhanging())
  drag(tab, (39.0, 5.0), (39.1, 5.0))
  expect stored_design(tab) == overhanging()
  tab.press("up")
  expect stored_design(tab).poses[2] == Pose { x: 3950, y: 550 }
}

test "a turn may leave a part over the edge, and a nudge then takes it back but no further" {
  tab = open_tab("/")
  tab.click("Select R1")
  enter(tab, "Y", "1.1")
  tab.click("Turn left")
  turned = Pose { x: 5200, y: 110, turn: :quarter }
  expect stored_design(tab).poses[9] == turned and tab.is_visible("R1 is over the board's edge")
  tab.press_in("R1 on the board", "down")
  expect stored_design(tab).poses[9] == turned
  tab.press("up")
  expect stored_design(tab).poses[9] == Pose { ..turned, y: 160 }
}

test "a part that's wider than the board is nudged only toward the middle, and dragged right to it" {
  var design = crossed_design()
  design.parts[2].width = 5000
  design.place(2, Pose { x: 2200, y: 1500 })
  tab = open_with(design)
  for key in ["right", "left"] { tab.press_in("R2 on the board", key) }
  expect stored_design(tab).poses[2] == Pose { x: 2150, y: 1500 }
  drag(tab, (21.5, 15.0), (30.0, 18.0))
  expect stored_design(tab).poses[2] == Pose { x: 2000, y: 1800 }
}

test "on a board of any scale, a click that shakes by three pixels moves nothing" {
  width = each(4000, 16_000, 50_000)
  var design = crossed_design()
  design.board.resize(width, width * 3 / 4)
  design.board.screws = [Screw { x: 40, y: width / 2 + 7, clear_diameter: 2000 }]
  design.place(1, Pose { x: width / 2 + 13, y: width / 4 + 13 })
  design.place(2, Pose { x: width - 30, y: 20 })
  tab = open_with(design)
  pixel = F64(width) / 100.0 / tab.bounding_box(css(".dots")).width
  for center in [
    design.poses[1].center(),
    design.poses[2].center(),
    design.board.screws[0].center(),
  ] {
    (x, y) = (F64(center.x) / 100.0, F64(center.y) / 100.0)
    drag(tab, (x, y), (x - 3.0 * pixel, y + 3.0 * pixel))
    expect stored_design(tab) == design
  }
}

table Arrow | x: Int | y: Int {
  left      | -1     | 0
  right     | 1      | 0
  up        | 0      | 1
  down      | 0      | -1
}

// Where a part's center gets to on one axis, in steps of 0.01 mm that stop at an edge ahead of it.
fn walk(start: Int, direction: Int, half: Int, room: Int) -> Int {
  var at = start
  for _ in 0..50 {
    if (direction < 0 and at > half) or (direction > 0 and at < room - half) { at += direction }
  }

  at
}

type Place = Int where 0 <= it <= 1400

test "wherever a part is, an arrow takes it half a millimeter that way, or up to the edge" (
  x: Place,
  y: Place,
  arrow: Arrow,
) {
  var design = crossed_design()
  design.board.resize(1000, 1000)
  design.place(2, Pose { x, y })
  tab = open_with(design)
  tab.press_in("R2 on the board", arrow.name)
  expect stored_design(tab).poses[2]
    == Pose { x: walk(x, arrow.x, 200, 1000), y: walk(y, arrow.y, 100, 1000) }
}

// R2's X has been typed, and the field still has the focus.
fn type_on_a_touch_screen() -> BrowserTab {
  tab = open_blank_tab()
  tab.add_touch_screen()
  store_design(tab, crossed_design())
  tab.visit("/")
  tab.tap("R2 on the board")
  tab.type("X", "20")
  tab
}

test "a position that's typed on a touch screen is kept when another part is tapped" {
  tab = type_on_a_touch_screen()
  tab.tap("R1 on the board")
  wait(1s)
  expect stored_design(tab).poses[1..] == [Pose { x: 500, y: 900 }, Pose { x: 2000, y: 500 }]
}

test "wherever a finger lands on the board, and whether or not it slides, what was typed is kept" {
  set_time_limit(120s)
  tab = type_on_a_touch_screen()

  // The bare board, another part, the part itself, a pinned one and a screw.
  (x, y) = each((1500.0, 2000.0), (500.0, 900.0), (2800.0, 500.0), (500.0, 500.0), (3500.0, 2500.0))
  tab.finger_down(css("#drawing"), x, -y)
  if each(false, true) { tab.finger_move(css("#drawing"), x + 300.0, -y) }
  tab.finger_up()
  wait(1s)
  var expected = crossed_design()
  expected.place(2, Pose { x: 2000, y: 500 })
  expect stored_design(tab) == expected

  // The next touch is an ordinary one.
  tab.finger_down(css("#drawing"), 500.0, -900.0)
  tab.finger_move(css("#drawing"), 1500.0, -1500.0)
  tab.finger_up()
  expect stored_design(tab).poses[1] == Pose { x: 1500, y: 1500 }
}
