import test_tabs { BrowserTab, css, wait }
import ./page_helpers { drag, enter, figures, hold, open_crossed, open_with, point_at, threads }
import ./rules/fixtures { crossed_design }
import ./rules/part { Pin }
import ./rules/pose { Pose, Side, Turn }

with test_tabs

test "threads join the pins, and the figures add them up" {
  tab = open_crossed()
  expect threads(tab) == ["350 500 650 900", "650 500 350 900", "650 500 2650 500"]
  expect figures(tab) == "35.0 | 30.0 mm | 1 | 0"
}

// Where the browser really draws the middle of something, in hundredths of a millimeter.
fn drawn_center(tab: BrowserTab, target: Str) -> Text {
  (board, box) = (tab.bounding_box(css(".dots")), tab.bounding_box(css(target)))
  x = (box.x + box.width / 2.0 - board.x) / board.width * 4000.0
  y = (board.y + board.height - box.y - box.height / 2.0) / board.height * 3000.0
  "{x.to_fixed(0)} {y.to_fixed(0)}"
}

test "a thread ends on the pad that's drawn, whichever way its part lies" {
  set_time_limit(120s)

  // Of R1's four pins, only the one at its top left connects, and it's in a group with J1.1.
  var design = crossed_design()
  design.remove_part(2)
  design.parts[1].kind = :chip
  design.parts[1].pins = [Pin { name: "1", group: "A" }] + List.filled(3, Pin { name: "NC" })
  for side in Side.all {
    for turn in Turn.all {
      design.place(1, Pose { x: 2000, y: 1500, turn, side })
      tab = open_with(design)
      expect threads(tab) == ["350 500 {drawn_center(tab, ".kind-chip .pad:not(.unused)")}"]
      tab.close()
    }
  }
}

test "threads follow a part while it's dragged, and it stays on the board" {
  tab = open_crossed()
  hold(tab, (28.5, 5.0), (5.6, 14.1))
  expect threads(tab) == ["350 500 650 900", "650 500 350 900", "350 900 350 1400"]
  point_at(tab, 41.5, 5.0)
  tab.pointer_up()
  point_at(tab, 20.0, 20.0)
  tab.reload()
  expect figures(tab) == "45.0 | 40.0 mm | 1 | 0"
}

test "a part that's caught as it glides follows the pointer, but a mere click lets it go on" {
  tab = open_crossed()
  tab.click("Select R2")
  enter(tab, "X", "12")

  // Undo sends it back to 28 mm, and it hasn't set off yet.
  tab.click("Undo")
  hold(tab, (12.0, 5.0), (12.1, 5.1))
  expect (tab.value("X"), tab.value("Y")) == ("28.00", "5.00")
  point_at(tab, 15.0, 20.0)
  tab.pointer_up()
  expect (tab.value("X"), tab.value("Y")) == ("15.00", "20.00")
}

test "a pinned connector can't be dragged" {
  tab = open_crossed()
  drag(tab, (5.0, 5.0), (20.0, 20.0))
  expect figures(tab) == "35.0 | 30.0 mm | 1 | 0"
}

test "a screw can be dragged, and takes its clear area with it" {
  tab = open_crossed()
  drag(tab, (35.0, 25.0), (28.0, 8.0))
  expect tab.attribute(css(".screw"), "transform") == "translate(2800 800)"
  expect tab.texts(css(".problem")) == ["R2 is in a screw's clear area"]
}

test "turning and flipping carry the threads with their pins" {
  tab = open_crossed()
  tab.focus("R1 on the board")
  tab.click("Turn left")
  expect threads(tab) == ["350 500 500 1050", "650 500 500 750", "650 500 2650 500"]
  tab.press("shift+r")
  tab.press("f")
  expect threads(tab) == ["350 500 350 900", "650 500 650 900", "650 500 2650 500"]
  expect figures(tab) == "34.0 | 28.0 mm | 0 | 2"
  expect tab.count(css(".layer-through")) == 2
}

test "a drag with a turn in it is one step, and Escape cancels another" {
  tab = open_crossed()
  hold(tab, (28.0, 5.0), (18.0, 5.0))
  for _ in 0..2 { tab.press("r") }
  tab.pointer_up()
  expect figures(tab) == "28.0 | 23.0 mm | 1 | 0"
  tab.pointer_down()
  point_at(tab, 30.0, 15.0)
  tab.press("escape")
  point_at(tab, 30.0, 16.0)
  tab.pointer_up()
  expect figures(tab) == "28.0 | 23.0 mm | 1 | 0"
  tab.click("Undo")
  expect figures(tab) == "35.0 | 30.0 mm | 1 | 0" and tab.is_disabled("Undo")
  tab.click("Redo")
  expect figures(tab) == "28.0 | 23.0 mm | 1 | 0"
}

test "a part follows the pointer when the board is zoomed" {
  tab = open_crossed()
  tab.focus("R2 on the board")
  tab.type("Y", "15")
  tab.click("Zoom in")
  wait(1s)
  drag(tab, (28.0, 15.0), (20.0, 12.0))
  expect (tab.value("X"), tab.value("Y")) == ("20.00", "12.00")
}

test "a position can be typed or nudged, unless it's off the board or the part is pinned" {
  tab = open_crossed()
  tab.focus("R2 on the board")
  tab.press("left")
  expect tab.value("X") == "27.50"
  enter(tab, "X", "99")
  expect tab.is_visible("X must be from 0 to 40 mm.") and tab.value("X") == "27.50"
  tab.type("X", "10.2")
  tab.click("Pin")
  tab.press("r")
  expect tab.is_visible("R2 is pinned. Unpin it to move it.")
  expect figures(tab) == "17.2 | 12.2 mm | 1 | 0"
}

test "the squares that two groups share are shaded" {
  // A and B cross at (5, 7), which is on the line between two squares.
  tab = open_crossed()
  expect tab.texts(css(".figures dd"))[4] == "2"
  corners = [1, 2].map(
    n => ["x", "y"]
      .map(axis => tab.attribute(css("rect.heat-2:nth-child({n})"), axis) else "?")
      .join(" ")
  )
  expect corners == ["250 500", "500 500"]
  tab.click("Shade congestion")
  expect tab.count(css("rect.heat-2")) == 0
}

test "a large board is shaded in larger squares, and its key says so" {
  var design = crossed_design()
  design.board.resize(25_000, 3000)
  tab = open_with(design)
  expect tab.is_visible("groups in a 7.5 mm square")
  squares = [1, 2].map(
    n => ["x", "y", "width", "height"]
      .map(name => tab.attribute(css("rect.heat-2:nth-child({n})"), name) else "?")
      .join(" ")
  )
  expect squares == ["0 0 750 750", "0 750 750 750"] and tab.count(css("rect.heat-2")) == 2
}

test "a part dragged onto another or onto a screw is reported" {
  tab = open_crossed()
  hold(tab, (28.0, 5.0), (8.0, 9.0))
  expect tab.texts(css(".problem")) == ["R1 overlaps R2"]
  expect tab.count(css(".blocked")) == 2
  point_at(tab, 33.0, 24.0)
  expect tab.texts(css(".problem")) == ["R2 is in a screw's clear area"]
}
