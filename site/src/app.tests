// What the page shows of an arrangement: its threads, its figures, its shading and Checks.
import test_tabs { BrowserTab, css, open_tab }
import ./page_helpers { add_to_list, figures, hold, open_crossed, open_with, point_at, threads }
import ./rules/fixtures { crossed_design }
import ./rules/part { Pin }
import ./rules/pose { Pose, Side, Turn }

with test_tabs

test "threads join the pins, and the figures add them up" {
  tab = open_crossed()
  expect threads(tab) == ["350 500 650 900", "650 500 350 900", "650 500 2650 500"]
  expect figures(tab) == "35.0 | 30.0 mm | 1 | 0"
}

// Where the browser really draws the middle of something, in hundredths of a millimeter.
fn drawn_center(tab: BrowserTab, target: Str) -> Text {
  (board, box) = (tab.bounding_box(css(".dots")), tab.bounding_box(css(target)))
  x = (box.x + box.width / 2.0 - board.x) / board.width * 4000.0
  y = (board.y + board.height - box.y - box.height / 2.0) / board.height * 3000.0
  "{x.to_fixed(0)} {y.to_fixed(0)}"
}

test "a thread ends on the pad that's drawn, whichever way its part lies" {
  set_time_limit(120s)

  // Of R1's four pins, only the one at its top left connects, and it's in a group with J1.1.
  var design = crossed_design()
  design.remove_part(2)
  design.parts[1].kind = :chip
  design.parts[1].pins = [Pin { name: "1", group: "A" }] + List.filled(3, Pin { name: "NC" })
  for side in Side.all {
    for turn in Turn.all {
      design.place(1, Pose { x: 2000, y: 1500, turn, side })
      tab = open_with(design)
      expect threads(tab) == ["350 500 {drawn_center(tab, ".kind-chip .pad:not(.unused)")}"]
      tab.close()
    }
  }
}

// The middle of each of the only part's pads, from its center, as in "-335 135".
fn pad_centers(tab: BrowserTab) -> List<Text> {
  List.filled_by(tab.count(css(".pad")), i => {
    pad = css(":nth-child({i + 1} of .pad)")
    box = ["x", "y", "width", "height"].map(name => {
      (tab.attribute(pad, name) else "").to_int() else panic("it's a number")
    })

    "{box[0] + box[2] / 2} {box[1] + box[3] / 2}"
  })
}

test "five pins on four edges are drawn counterclockwise, and leave the top edge bare" {
  tab = open_tab("/")
  for step in ["New", "Empty board", "Replace"] { tab.click(step) }
  add_to_list(tab, "part | U1 | chip | 8 | 8 | four edges | 5")
  expect pad_centers(tab) == ["-335 135", "-335 -135", "-135 -335", "135 -335", "335 -135"]
}

test "the squares that two groups share are shaded" {
  // A and B cross at (5, 7), which is on the line between two squares.
  tab = open_crossed()
  expect tab.texts(css(".figures dd"))[4] == "2"
  corners = [1, 2].map(
    n => ["x", "y"]
      .map(axis => tab.attribute(css("rect.heat-2:nth-child({n})"), axis) else "?")
      .join(" ")
  )
  expect corners == ["250 500", "500 500"]
  tab.click("Shade congestion")
  expect tab.count(css("rect.heat-2")) == 0
}

test "a large board is shaded in larger squares, and its key says so" {
  var design = crossed_design()
  design.board.resize(25_000, 3000)
  tab = open_with(design)
  expect tab.is_visible("groups in a 7.5 mm square")
  squares = [1, 2].map(
    n => ["x", "y", "width", "height"]
      .map(name => tab.attribute(css("rect.heat-2:nth-child({n})"), name) else "?")
      .join(" ")
  )
  expect squares == ["0 0 750 750", "0 750 750 750"] and tab.count(css("rect.heat-2")) == 2
}

test "a part dragged onto another or onto a screw is reported" {
  tab = open_crossed()
  hold(tab, (28.0, 5.0), (8.0, 9.0))
  expect tab.texts(css(".problem")) == ["R1 overlaps R2"]
  expect tab.count(css(".blocked")) == 2
  point_at(tab, 33.0, 24.0)
  expect tab.texts(css(".problem")) == ["R2 is in a screw's clear area"]
}
