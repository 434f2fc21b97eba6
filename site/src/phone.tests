// The page on a phone. A touch screen has larger controls than a window that's merely narrow.
import json
import test_tabs { BoundingBox, BrowserTab, css, open_blank_tab, wait }
import ./rules/design { Design }
import ./rules/examples

with test_tabs

const height = 800

fn open_on_phone(design: Design, width: Int) -> BrowserTab {
  tab = open_blank_tab()
  tab.add_touch_screen()
  tab.resize(width, height)
  tab.set_frame_rate(4)
  tab.store(:local, "design", json.encode(design))
  tab.visit("/")
  tab
}

fn fits_across(box: BoundingBox, width: Int) -> Bool {
  0.0 <= box.x and box.x + box.width <= F64(width)
}

// The dialog fits, and a swipe up it brings all its buttons into view.
fn expect_dialog_fits(tab: BrowserTab, width: Int) {
  wait(1s)
  dialog = tab.bounding_box(css("dialog"))
  expect fits_across(dialog, width) and not tab.overflows_horizontally(css("dialog"))
  tab.finger_down(css("dialog"), 10.0, dialog.height - 20.0)
  tab.finger_move(css("dialog"), 10.0, 20.0)
  tab.finger_up()
  wait(1s)
  buttons = tab.bounding_boxes(css("dialog footer button"))
  expect not buttons.is_empty()
  for button in buttons {
    expect fits_across(button, width) and 0.0 <= button.y
    expect button.y + button.height <= min(F64(height), dialog.y + dialog.height)
  }
}

test "case 5: the example and its forms fit a phone, and their buttons can be tapped" {
  set_time_limit(120s)
  width = each(320, 360, 390, 430)
  tab = open_on_phone(examples.weather_badge(), width)
  expect not tab.overflows_horizontally(css("html"))
  expect fits_across(tab.bounding_box("Export"), width)
  expect fits_across(tab.bounding_box(css("dd", text: "919.2")), width)
  for (openers, button) in [
    ("Edit as list", "Apply"),
    ("Add part", "Save"),
    ("Export", "Close"),
    ("New, Example: a weather badge", "Replace"),
  ] {
    for opener in openers.split_text(", ") { tab.tap(opener) }
    expect_dialog_fits(tab, width)
    tab.tap(button)
    expect tab.count(css("dialog")) == 0
  }
}
