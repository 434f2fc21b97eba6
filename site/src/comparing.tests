// Keeping arrangements, their ranking, and going back to them.
import test_tabs { css }
import ./page_helpers { enter, figures, open_crossed, stored_design, threads }
import ./rules/pose { Pose }

with test_tabs

test "kept arrangements are ranked with problems last, and follow later edits" {
  tab = open_crossed()
  tab.click("Keep this one")
  expect tab.is_disabled("Keep this one")
  tab.click("Select R2")
  for x in ["18", "8"] {
    enter(tab, "X", x)
    tab.click("Keep this one")
  }

  expect tab.texts(css(".kept .words > span")) == ["Try 2 Best", "Try 1", "Try 3"]
  expect tab.texts(css(".kept small")) == [
    "Effort 25.0, 1 crossing",
    "Effort 35.0, 1 crossing",
    "Effort 15.0, 1 crossing",
    "1 problem",
  ]
  tab.click("Forget Try 3")
  tab.click("Remove R1")
  expect tab.texts(css(".kept small")) == ["Effort 10.0, 0 crossings", "Effort 20.0, 0 crossings"]
  tab.click("Go back to Try 1")
  expect threads(tab) == ["650 500 2650 500"]
}

test "a part that's pinned later stays put, in an arrangement's rank and on going back to it" {
  // Try 1 has R1 facing the wrong way and R2 near, and Try 2 has R1 the right way and R2 far.
  tab = open_crossed()
  tab.click("Select R2")
  enter(tab, "X", "12")
  tab.click("Keep this one")
  tab.click("Select R2")
  enter(tab, "X", "28")
  tab.click("Select R1")
  for _ in 0..2 { tab.click("Turn left") }
  tab.click("Keep this one")
  expect tab.texts(css(".kept .words"))
    == ["Try 1 Best Effort 19.0, 1 crossing", "Try 2 Effort 28.0, 0 crossings"]

  // With R2 in the same place in both, only R1 tells them apart.
  tab.click("Select R2")
  enter(tab, "X", "18")
  tab.click("Pin")
  expect tab.texts(css(".kept .words"))
    == ["Try 2 Best Effort 18.0, 0 crossings", "Try 1 Effort 25.0, 1 crossing"]
  tab.click("Go back to Try 1")
  expect stored_design(tab).poses[1..] == [Pose { x: 500, y: 900 }, Pose { x: 1800, y: 500 }]
  expect figures(tab) == "25.0 | 20.0 mm | 1 | 0"
  expect tab.attribute("Go back to Try 1", "aria-pressed") == "true"

  // The arrangement still remembers where R2 was.
  tab.click("Unpin")
  tab.click("Go back to Try 1")
  expect figures(tab) == "19.0 | 14.0 mm | 1 | 0"
}

test "an arrangement that would put a part on top of a pinned one is ranked with that problem" {
  tab = open_crossed()
  tab.click("Keep this one")
  tab.click("Select R1")
  enter(tab, "X", "15")
  tab.click("Keep this one")
  tab.click("Select R2")
  enter(tab, "X", "5")
  tab.type("Y", "10")
  tab.click("Pin")
  expect tab.texts(css(".kept strong")) == ["Try 2", "Try 1"]
  expect tab.texts(css(".kept .bad")) == ["1 problem"]
  tab.click("Go back to Try 1")
  expect tab.texts(css(".problem")) == ["R1 overlaps R2"]
}
