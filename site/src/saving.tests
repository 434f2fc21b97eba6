// The design in the browser's storage, which other tabs write too.
import json
import test_tabs { BrowserTab, css, wait }
import ./page_helpers { open_crossed, point_at, stored_design }
import ./rules/design { Design }
import ./rules/fixtures { crossed_design }

with test_tabs

// Another tab removes R1 while this one is frozen, and so doesn't hear of it.
fn miss_a_save(tab: BrowserTab) -> Design {
  var theirs = crossed_design()
  theirs.remove_part(1)
  tab.store(:local, "design", json.encode(theirs), is_heard: false)
  theirs
}

test "a tab that missed another's save doesn't write over it" {
  tab = open_crossed()
  theirs = miss_a_save(tab)
  tab.press_in("R2 on the board", "r")
  expect stored_design(tab) == theirs
}
