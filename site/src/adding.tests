// Where new parts land.
import test_tabs { BrowserTab, css, open_tab, wait }
import ./page_helpers {
  add_to_list, enter, figures, open_crossed, open_with, stored_design, untangle,
}
import ./rules/board { Board, BoardSize }
import ./rules/design { Design }
import ./rules/examples
import ./rules/pose { Pose }

with test_tabs

fn open_empty(width: BoardSize, height: BoardSize) -> BrowserTab {
  var design = examples.empty_board()
  design.board.resize(width, height)
  open_with(design)
}

fn squares(count: Int, kind: Str, size: Int) -> Text {
  names = List.filled_by(count, i => "D{i + 1}").join(" ")
  "part | {names} | {kind} | {size} | {size} | two edges | 2"
}

fn add_three_parts(tab: BrowserTab) {
  for _ in 0..3 {
    for step in ["Add part", "Save"] { tab.click(step) }
  }
}

test "on a long, narrow board, each part of a list gets a free spot" {
  (width, height, count, size) =
    each((500, 10, 30, 5), (10, 500, 30, 5), (400, 10, 3, 7), (300, 12, 3, 11))
  tab = open_empty(100 * width, 100 * height)
  add_to_list(tab, squares(count, "LED", size))
  expect tab.is_visible("{count} parts") and tab.count(css(".problem")) == 0
}

test "on a long, narrow board, each part from Add part gets a free spot" {
  tab = open_empty(50_000, 1000)
  add_three_parts(tab)
  expect tab.is_visible("3 parts") and tab.count(css(".problem")) == 0
}

test "parts that have no free spot land in the middle" {
  tab = open_with(Design { board: Board { name: "Large", width: 50_000, height: 50_000 } })
  add_to_list(tab, squares(30, "chip", 200))
  expect stored_design(tab).poses
    == [Pose { x: 24_650, y: 24_650 }] + List.filled(29, Pose { x: 25_000, y: 25_000 })
}

test "new parts keep clear of the others in each kept arrangement" {
  set_time_limit(180s)
  tab = open_tab("/")
  tab.set_frame_rate(4)
  wait(1s)
  for step in [css(".suggestion:first-child"), "Keep this one"] { tab.click(step) }
  untangle(tab)
  for step in ["Keep this one", "Go back to Try 1"] { tab.click(step) }
  before = stored_design(tab)

  add_three_parts(tab)
  added = stored_design(tab)
  spots = [Pose { x: 2200, y: 2100 }, Pose { x: 2500, y: 1300 }, Pose { x: 2200, y: 2700 }]
  expect added.poses == before.poses + spots and added.kept[0].poses == added.poses
  expect added.kept[1].poses[..17] == before.kept[1].poses + spots[..2]
  expect tab.texts(css(".kept:first-child .words"))[0].starts_with("Try 2 Best Effort 305.6,")
  expect tab.count(css(".kept:first-child .bad")) == 0

  for _ in 0..3 { tab.click("Undo") }
  add_to_list(tab, "part | U4 U5 U6 | chip | 6 | 6 | two edges | 8")
  expect stored_design(tab) == added
  tab.click("Undo")
  expect stored_design(tab) == before
}

test "a part that's added later has the same place in an earlier arrangement, if that's free there" {
  tab = open_crossed()
  tab.click("Keep this one")
  tab.click("Add part")
  tab.click("Save")
  tab.click("Select U1")
  enter(tab, "X", "12")
  tab.click("Go back to Try 1")
  expect (tab.value("X"), tab.value("Y")) == ("20.00", "15.00")
  expect figures(tab) == "35.0 | 30.0 mm | 1 | 0"
}
