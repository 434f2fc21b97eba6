// Where Untangle ends up, on boards where one glance shows what would help.
import test_tabs { BrowserTab, css, wait }
import ./page_helpers { open_with, stored_design }
import ./rules/fixtures { socket_and_chip }
import ./rules/pose { Pose }

with test_tabs

fn effort(tab: BrowserTab) -> F64 {
  tab.texts(css(".figures dd"))[0].to_float() else panic("it's a number")
}

// It has to come to an end, and leave nothing for Checks to list.
fn untangle(tab: BrowserTab) {
  tab.set_frame_rate(4)
  tab.click("Untangle")
  wait(60s)
  expect tab.is_disabled("Untangle") and tab.texts(css(".problem")).is_empty()
}

test "a part is brought along a strip of 300 by 10 mm, whichever way that lies" {
  j1 = Pose { x: 500, y: 500 }
  tab = open_with(
    each(
      socket_and_chip(30_000, 1000, j1, Pose { x: 29_000, y: 500 }),
      socket_and_chip(1000, 30_000, j1, Pose { x: 500, y: 29_000 }),
    )
  )
  expect effort(tab) >= 282.0
  untangle(tab)
  expect effort(tab) <= 12.0
}

const by_the_edge = Pose { x: 500, y: 2000 }

test "a limit of 0.3 mm is met, and the pinned part stays where it is" {
  var design = socket_and_chip(6000, 4000, by_the_edge, Pose { x: 5000, y: 2000 })
  design.keep_close(0, 1, 30)
  tab = open_with(design)
  untangle(tab)
  expect stored_design(tab).poses[0] == by_the_edge
  tab.click("Pairs")
  expect tab.texts(css(".rows small")) == ["0.3 mm apart, of 0.3 allowed"]
}
