// Where Untangle ends up, on boards where one glance shows what would help.
import test_tabs { BrowserTab, css, open_tab, wait }
import ./page_helpers { effort, open_with, stored_design, untangle }
import ./rules/board { Screw }
import ./rules/examples { weather_badge }
import ./rules/fixtures { socket_and_chip, stranded_row }
import ./rules/problems { gap_of }
import ./rules/pose { Pose }

with test_tabs

// It has to leave nothing for Checks to list.
fn untangle_cleanly(tab: BrowserTab) {
  untangle(tab)
  expect tab.texts(css(".problem")).is_empty()
}

test "a part is brought along a strip of 300 by 10 mm, whichever way that lies" {
  j1 = Pose { x: 500, y: 500 }
  tab = open_with(
    each(
      socket_and_chip(30_000, 1000, j1, Pose { x: 29_000, y: 500 }),
      socket_and_chip(1000, 30_000, j1, Pose { x: 500, y: 29_000 }),
    )
  )
  expect effort(tab) >= 282.0
  untangle_cleanly(tab)
  expect effort(tab) <= 12.0
}

const by_the_edge = Pose { x: 500, y: 2000 }

test "a limit of 0.3 mm is met, and the pinned part stays where it is" {
  var design = socket_and_chip(6000, 4000, by_the_edge, Pose { x: 5000, y: 2000 })
  design.keep_close(0, 1, 30)
  tab = open_with(design)
  untangle_cleanly(tab)
  expect stored_design(tab).poses[0] == by_the_edge
  tab.click("Pairs")
  expect tab.texts(css(".rows small")) == ["0.3 mm apart, of 0.3 allowed"]
}

fn cards_naming(tab: BrowserTab, names: [Str]) -> List<Text> {
  tab.texts(css(".suggestion strong")).filter(words => names.all(name => words.contains(name)))
}

test "a close pair is moved as one piece, which is one step for Undo" {
  design = stranded_row(["U1", "C1"])
  tab = open_with(design)
  expect effort(tab) == 43.5 and cards_naming(tab, ["U1", "C1"]).size == 1
  tab.click(css(".suggestion:first-child"))
  moved = stored_design(tab)
  expect moved.poses[1].x < 2000 and moved.poses[2].x < 2000
  expect gap_of(moved, moved.poses, moved.close_pairs[0]) == 50
  tab.click("Undo")
  expect stored_design(tab) == design and tab.is_disabled("Undo")
  wait(1s)
  untangle_cleanly(tab)
  expect effort(tab) <= 10.0
}

test "with Moves unticked, no card moves a pair as one piece" {
  tab = open_with(stranded_row(["U1", "C1"]))
  expect cards_naming(tab, ["Move"]).size == 1
  for tactic in ["Moves", "Flips"] { tab.click(tactic) }
  wait(1s)
  expect cards_naming(tab, ["Move"]).is_empty() and not tab.is_visible("Looking for improvements…")
}

test "three parts that are linked through the middle one are moved together" {
  tab = open_with(stranded_row(["U1", "C1", "Y1"]))
  expect effort(tab) == 40.5 and cards_naming(tab, ["U1", "C1", "Y1"]).size == 1
  untangle_cleanly(tab)
  expect effort(tab) <= 12.0
}

test "a pinned partner isn't taken along, and still binds" {
  var design = stranded_row(["U1", "C1"])
  design.parts[2].is_pinned = true

  // U1 faces the wrong way, so that Untangle has something to do.
  design.place(1, design.poses[1].turned(2))
  tab = open_with(design)
  untangle_cleanly(tab)
  after = stored_design(tab)
  expect after.poses[2] == Pose { x: 5450, y: 2000 }
  expect gap_of(after, after.poses, after.close_pairs[0]) <= 100

  // The way that it faced at first, nothing helps.
  design.place(1, design.poses[1].turned(2))
  expect open_with(design).is_disabled("Untangle")
}

test "a pair finds its way round a screw" {
  var design = stranded_row(["U1", "C1"])
  design.board.screws.push(Screw { x: 1400, y: 2000, clear_diameter: 600 })
  tab = open_with(design)
  untangle_cleanly(tab)
  expect effort(tab) <= 15.0
}

test "the Weather badge's regulator isn't left stranded" {
  set_time_limit(120s)
  tab = open_tab("/")
  wait(1s)
  untangle_cleanly(tab)
  expect effort(tab) <= 330.0
  expect stored_design(tab).poses[..2] == weather_badge().poses[..2]
}
