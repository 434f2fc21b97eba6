// A part or a screw goes only where the engineer's hand sends it.
import test_tabs { css }
import ./page_helpers { open_with, point_at, stored_design }
import ./rules/design { Design }
import ./rules/fixtures { crossed_design }
import ./rules/pose { Pose }

with test_tabs

// R2 hangs 1.5 mm over the right edge, as a socket might.
fn overhanging() -> Design {
  var design = crossed_design()
  design.place(2, Pose { x: 3950, y: 500 })
  design
}

test "a part that was put over the edge stays there when it's clicked, or nudged along the edge" {
  tab = open_with(overhanging())
  point_at(tab, 39.0, 5.0)
  tab.pointer_down()
  point_at(tab, 39.1, 5.0)
  tab.pointer_up()
  expect stored_design(tab) == overhanging()
  tab.press("up")
  expect stored_design(tab).poses[2] == Pose { x: 3950, y: 550 }
}
