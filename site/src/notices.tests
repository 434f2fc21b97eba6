// A notice mustn't lie over a form's buttons, where it would swallow their clicks.
import test_tabs { BrowserTab, css, open_tab, wait }
import ./page_helpers { enter, open_crossed, stored_design, untangle, untangled_notice }

with test_tabs

fn expect_buttons_clear(tab: BrowserTab) {
  notices = tab.bounding_box(css(".toasts"))
  buttons = tab.bounding_boxes(css("dialog footer button"))
  expect notices.height > 0.0 and buttons.size == 2
  expect not buttons.any(button => button.overlaps(notices))
}

test "the list's buttons work as soon as Untangle ends" {
  set_time_limit(180s)
  tab = open_tab("/")
  wait(1s)
  untangle(tab)
  for width in [1280, 390] {
    tab.resize(width, 800)
    for (button, pairs) in [("Cancel", 3), ("Apply", 4)] {
      tab.click("Edit as list")
      tab.paste("List", "close | R1 R2 | 50\n")
      expect tab.is_visible(untangled_notice)
      expect_buttons_clear(tab)
      tab.click(button)
      expect tab.count(css("dialog")) == 0 and stored_design(tab).close_pairs.size == pairs
    }

    tab.click("Undo")
  }
}

test "however many notices there are, they keep off each form's buttons" {
  set_time_limit(180s)
  tab = open_crossed()
  (width, height) = each((1280, 800), (390, 800), (800, 390))
  tab.resize(width, height)

  // Warnings pile up, where other notices would replace one another.
  tab.click("Select R2")
  for _ in 0..12 { enter(tab, "X", "99") }

  for (list, form) in [
    ("Parts", "Edit as list"),
    ("Parts", "Add part"),
    ("Connections", "Connect pins"),
    ("Pairs", "Keep close"),
  ] {
    for step in [list, form] { tab.press_in(step, "enter") }
    expect_buttons_clear(tab)
    tab.click("Cancel")
  }
}
