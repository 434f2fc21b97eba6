// The page on a phone. A touch screen has larger controls than a window that's merely narrow.
import json
import test_tabs { BoundingBox, BrowserTab, css, open_blank_tab, wait }
import ./page_helpers { offer_file, store_design }
import ./rules/design { Design }
import ./rules/examples
import ./rules/ranking { keep_arrangement }

with test_tabs

const height = 800

fn open_on_phone(design: Design, width: Int) -> BrowserTab {
  tab = open_blank_tab()
  tab.add_touch_screen()
  tab.resize(width, height)
  tab.set_frame_rate(4)
  store_design(tab, design)
  tab.visit("/")
  tab
}

fn fits_across(box: BoundingBox, width: Int) -> Bool {
  0.0 <= box.x and box.x + box.width <= F64(width)
}

// The dialog fits, and swiping up it, once for each screenful, brings all its buttons into view.
fn expect_dialog_fits(tab: BrowserTab, width: Int) {
  wait(1s)
  dialog = tab.bounding_box(css("dialog"))
  expect fits_across(dialog, width)
  expect not tab.overflows_horizontally(css("dialog, dialog .data-table"))
  depth = tab.bounding_box(css("dialog footer")).y - dialog.y
  for _ in 0..(depth / dialog.height).ceil().to_int_clamped(1, 10) {
    tab.finger_down(css("dialog"), 10.0, dialog.height - 20.0)
    tab.finger_move(css("dialog"), 10.0, 20.0)
    tab.finger_up()
    wait(1s)
  }

  buttons = tab.bounding_boxes(css("dialog footer button, dialog > div > button"))
  expect not buttons.is_empty()
  for button in buttons {
    expect fits_across(button, width) and 0.0 <= button.y
    expect button.y + button.height <= min(F64(height), dialog.y + dialog.height)
  }
}

test "the example and its forms fit a phone, and their buttons can be tapped" {
  set_time_limit(120s)
  width = each(320, 360, 390, 430)
  tab = open_on_phone(examples.weather_badge(), width)
  expect not tab.overflows_horizontally(css("html"))
  expect fits_across(tab.bounding_box("Export"), width)
  expect fits_across(tab.bounding_box(css("dd", text: "919.2")), width)
  for (openers, button) in [
    ("Edit as list", "Apply"),
    ("Add part", "Save"),
    ("Export", "Close"),
    ("New, Example: a weather badge", "Replace"),
  ] {
    for opener in openers.split_text(", ") { tab.tap(opener) }
    expect_dialog_fits(tab, width)
    tab.tap(button)
    expect tab.count(css("dialog")) == 0
  }
}

const long = "W".repeat(60)

// It has the widest names that the forms allow, long words wherever they set no limit, and large
// figures.
fn widest_design() -> Design {
  var design = examples.weather_badge()
  design.board.name = long
  design.board.resize(50_000, 50_000)
  for i in 0..design.parts.size {
    design.parts[i].name = "WWWWWWWWWW{i}"
    design.parts[i].description = long
    for edit pin in design.parts[i].pins {
      pin.name += long
      pin.group = pin.group.map(group => group + long)
    }

    design.poses[i].x *= 8
    design.poses[i].y *= 12
  }

  keep_arrangement(edit design)
  design
}

fn expect_page_fits(tab: BrowserTab, width: Int) {
  expect not tab.overflows_horizontally(css("html, .top-bar, .stage, .panel"))

  // What spills out on the left can't be scrolled to, and so doesn't count as overflow.
  for box in tab.bounding_boxes(css(".top-bar button, .figures > *, .selection-bar > *")) {
    expect fits_across(box, width)
  }
}

test "with the widest of everything, each list and each dialog fits a touch screen of any width" {
  set_time_limit(240s)

  // The narrowest, and the narrowest of each of the layouts above it.
  width = each(320, 384, 480, 769, 992)
  tab = open_on_phone(widest_design(), width)
  tab.press_in("Select WWWWWWWWWW2", "enter")
  for (list, opener) in [
    ("Parts", "Edit as list"),
    ("Parts", "Edit WWWWWWWWWW2"),
    ("Connections", "Edit GND{long}"),
    ("Pairs", "Keep close"),
    ("Board", "Export"),
    ("Board", "Help"),
    ("Board", "Open design"),
  ] {
    tab.press_in(list, "enter")
    expect_page_fits(tab, width)
    if opener == "Open design" {
      offer_file(tab, json.encode(widest_design()).bytes)
    } else {
      tab.press_in(opener, "enter")
    }

    // This brings up the warnings, which name groups.
    if opener == "Edit WWWWWWWWWW2" { tab.type("Pins", "GND{long}") }
    expect_dialog_fits(tab, width)
    tab.tap(if opener is "Export" | "Help" { "Close" } else { "Cancel" })
  }
}
