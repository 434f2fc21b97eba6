import test_tabs { css, open_tab, wait }
import ./page_helpers { figures, open_crossed, point_at, threads }

with test_tabs

test "a suggestion is previewed, and saves what it says" {
  tab = open_crossed()
  for tactic in ["Swaps", "Moves"] { tab.click(tactic) }
  wait(1s)
  expect tab.texts(css(".suggestion strong")) == ["Turn R1 around"]
  expect tab.texts(css(".saving")) == ["−7.0"]
  tab.hover(css(".suggestion"))
  expect tab.attribute(css(".ghost-part .footprint"), "transform")
    == "translate(500 900) rotate(180) scale(1 1)"
  tab.click(css(".suggestion"))
  expect threads(tab) == ["350 500 350 900", "650 500 650 900", "650 500 2650 500"]
  expect figures(tab) == "28.0 | 28.0 mm | 0 | 0"
  expect tab.count(css(".ghost-part")) == 0
}

test "a part dragged onto another or onto a screw is reported" {
  tab = open_crossed()
  point_at(tab, 28.0, 5.0)
  tab.pointer_down()
  point_at(tab, 8.0, 9.0)
  expect tab.texts(css(".problem")) == ["R1 overlaps R2"]
  expect tab.count(css(".blocked")) == 2
  point_at(tab, 33.0, 24.0)
  expect tab.texts(css(".problem")) == ["R2 is in a screw's clear area"]
}

test "untangling the example mends its problems and halves its effort" {
  set_time_limit(120s)
  tab = open_tab("/")
  tab.set_frame_rate(4)
  wait(1s)
  expect tab.texts(css(".problem")) == ["C2 is 6.91 mm too far from U1"]
  before = tab.texts(css(".figures dd"))[0].to_float() else panic("it's a number")
  tab.click("Untangle")
  wait(60s)
  after = tab.texts(css(".figures dd"))[0].to_float() else panic("it's a number")
  expect after < before / 2.0
  expect tab.count(css(".problem")) == 0 and tab.is_disabled("Untangle")
}

test "untangling can be stopped, and is undone in one step" {
  tab = open_tab("/")
  wait(1s)
  before = figures(tab)
  tab.click("Untangle")
  wait(1s)
  tab.click("Stop")
  stopped_at = figures(tab)
  wait(2s)
  expect figures(tab) == stopped_at and stopped_at != before
  tab.click("Undo")
  expect figures(tab) == before
}

test "kept arrangements are ranked with problems last, and follow later edits" {
  tab = open_crossed()
  tab.click("Keep this one")
  expect tab.is_disabled("Keep this one")
  tab.click("Select R2")
  for x in ["18", "8"] {
    tab.type("X", x)
    tab.press("enter")
    tab.click("Keep this one")
  }

  expect tab.texts(css(".kept .words > span")) == ["Try 2 Best", "Try 1", "Try 3"]
  expect tab.texts(css(".kept small")) == [
    "Effort 25.0, 1 crossing",
    "Effort 35.0, 1 crossing",
    "Effort 15.0, 1 crossing",
    "1 problem",
  ]
  tab.click("Forget Try 3")
  tab.click("Remove R1")
  expect tab.texts(css(".kept small")) == ["Effort 10.0, 0 crossings", "Effort 20.0, 0 crossings"]
  tab.click("Go back to Try 1")
  expect threads(tab) == ["650 500 2650 500"]
}
