// The board's size and its screws, as they're set under Board.
import test_tabs { BrowserTab, css, open_tab, wait }
import ./page_helpers { enter, open_crossed, open_with, stored_design }
import ./rules/examples { weather_badge }

with test_tabs

test "a smaller board takes its screws with it, and reports the parts that it leaves behind" {
  tab = open_crossed()
  tab.click("Board")
  enter(tab, "Width", "20")
  expect tab.value("Screw 1 X") == "15.00"
  expect tab.texts(css(".problem")) == ["R2 is over the board's edge"]
  tab.click("Add screw")
  enter(tab, "Screw 2 diameter", "12")
  expect tab.texts(css(".problem"))[0] == "R1 is in a screw's clear area"
  tab.click("Remove screw 2")
  expect tab.count(css(".problem")) == 1 and tab.count(css(".screw")) == 1
}

// Types a length, and returns the page's warnings. They're gone before the next is typed.
fn warnings_for(tab: BrowserTab, field: Str, text: Str) -> List<Text> {
  enter(tab, field, text)
  warnings = tab.texts(css(".toast")).map(it => it.replace(" ×", ""))
  wait(6s)
  warnings
}

test "the board's width is taken from 10 to 500 mm, and refused outside that" {
  tab = open_with(weather_badge())
  tab.click("Board")
  for text in ["9.99", "500.01"] {
    expect warnings_for(tab, "Width", text) == ["Width must be from 10 to 500 mm."]
    expect stored_design(tab) == weather_badge()
  }

  for (text, width) in [("500", 50_000), ("10", 1000)] {
    expect warnings_for(tab, "Width", text) == [] and stored_design(tab).board.width == width
  }
}

test "a screw's diameter is taken from 1 to 30 mm, and refused outside that" {
  (tab, field) = (open_with(weather_badge()), "Screw 1 diameter")
  tab.click("Board")
  for text in ["0.99", "30.01"] {
    expect warnings_for(tab, field, text) == ["Screw 1 diameter must be from 1 to 30 mm."]
    expect stored_design(tab) == weather_badge()
  }

  for (text, diameter) in [("1", 100), ("30", 3000)] {
    expect warnings_for(tab, field, text) == []
    expect stored_design(tab).board.screws[0].clear_diameter == diameter
  }
}

fn added_screws(tab: BrowserTab) -> List<Text> {
  [5, 6].map(number => "{tab.value("Screw {number} X")} {tab.value("Screw {number} Y")}")
}

test "on a resize, a screw that's midway stays so, and another follows its edge but stays on the board" {
  tab = open_tab("/")
  for step in ["Board", "Add screw", "Add screw"] { tab.click(step) }
  expect added_screws(tab) == ["30.00 21.00", "30.00 21.00"]
  enter(tab, "Screw 6 X", "35")
  enter(tab, "Width", "100")
  expect added_screws(tab) == ["50.00 21.00", "75.00 21.00"]
  enter(tab, "Width", "20")
  expect added_screws(tab) == ["10.00 21.00", "0.00 21.00"]
}
