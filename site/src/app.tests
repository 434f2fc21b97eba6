import test_tabs { css, open_tab }
import ./page_helpers { figures, open_crossed, point_at, threads }

with test_tabs

test "threads join the pins, and the figures add them up" {
  tab = open_crossed()
  expect threads(tab) == ["350 500 650 900", "650 500 350 900", "650 500 2650 500"]
  expect figures(tab) == "35.0 | 30.0 mm | 1 | 0"
}

test "threads follow a part while it's dragged, and it stays on the board" {
  tab = open_crossed()
  point_at(tab, 28.5, 5.0)
  tab.pointer_down()
  point_at(tab, 5.6, 14.1)
  expect threads(tab) == ["350 500 650 900", "650 500 350 900", "350 900 350 1400"]
  point_at(tab, 41.5, 5.0)
  tab.pointer_up()
  point_at(tab, 20.0, 20.0)
  tab.reload()
  expect figures(tab) == "45.0 | 40.0 mm | 1 | 0"
}

test "a pinned connector can't be dragged" {
  tab = open_crossed()
  point_at(tab, 5.0, 5.0)
  tab.pointer_down()
  point_at(tab, 20.0, 20.0)
  tab.pointer_up()
  expect figures(tab) == "35.0 | 30.0 mm | 1 | 0"
}
