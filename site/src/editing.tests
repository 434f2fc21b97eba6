// The forms for parts and for close pairs.
import test_tabs { css, open_tab, wait }
import ./page_helpers { figures, open_crossed, stored_design, threads }
import ./rules/pose { Pose }

with test_tabs

test "a new part is refused a taken name, and lands on a free spot" {
  tab = open_crossed()
  tab.click("Add part")
  tab.type("Name", "r1")
  tab.type("Width (mm)", "12.5")
  tab.type("Pins", "IN OUT GND")
  tab.click("Save")
  expect tab.is_visible("The name r1 is taken.")
  tab.type("Name", "")
  tab.click("Save")
  expect tab.texts(css(".rows strong")) == ["J1", "R1", "R2", "U1"]
  expect tab.attribute(css(".kind-chip .body"), "width") == "1250"
  expect tab.count(css(".kind-chip .pad")) == 3 and tab.count(css(".problem")) == 0
}

test "a part keeps its connections when it's changed, and takes its threads when it's removed" {
  tab = open_crossed()
  tab.click("Edit R1")
  tab.type("Name", "R9")
  tab.type("Pins", "2 1")
  tab.click("Save")
  expect figures(tab) == "28.0 | 28.0 mm | 0 | 0"
  tab.click("Remove R9")
  expect threads(tab) == ["650 500 2650 500"]
  for name in ["J1", "R2"] { tab.click("Remove {name}") }
  expect figures(tab) == "0.0 | 0.0 mm | 0 | 0"
}

test "Undo's shortcut can't change the parts under an open form" {
  tab = open_crossed()
  for step in ["Remove R1", "Edit R2"] { tab.click(step) }
  tab.press_in("Cancel", "ctrl+z")
  tab.type("Name", "R7")
  tab.click("Save")
  expect tab.texts(css(".rows strong")) == ["J1", "R7"]
}

test "a close pair is a problem until a suggestion brings it together" {
  tab = open_crossed()
  tab.click("Pairs")
  tab.click("Keep close")
  tab.type("Stays near", "J1")
  tab.click("Save")
  expect tab.is_visible("Choose two different parts.")
  tab.type("Stays near", "R2")
  tab.click("Save")
  expect tab.is_visible("19 mm apart, of 3 allowed")
  expect tab.texts(css(".problem")) == ["R2 is 16 mm too far from J1"]
  wait(1s)
  tab.click(css(".suggestion:first-child"))
  expect tab.count(css(".problem")) == 0
  tab.click("Release J1 and R2")
  expect tab.is_visible("0 close pairs")
}

test "a form's own save isn't taken for a change elsewhere" {
  tab = open_crossed()
  for step in ["Add part", "Save"] { tab.click(step) }
  wait(1s)
  expect tab.is_visible("4 parts") and tab.count(css(".toast")) == 0
}

test "the part's form takes sizes from 0.5 to 200 mm, and stays open for any other" {
  tab = open_tab("/")
  tab.click("Add part")
  for (width, height) in [("0.49", "200"), ("0.5", "200.01"), ("0.5", "200")] {
    expect tab.count(css("dialog")) == 1 and tab.is_visible("15 parts")
    tab.type("Width (mm)", width)
    tab.type("Height (mm)", height)
    tab.click("Save")
  }

  design = stored_design(tab)
  expect tab.count(css("dialog")) == 0 and design.poses[15..] == [Pose { x: 3000, y: 2100 }]
  expect (design.parts[15].width, design.parts[15].height) == (50, 20_000)
}

test "the pair's form takes a gap of up to 500 mm, and stays open for a larger one" {
  tab = open_tab("/")
  for step in ["Pairs", "Keep close"] { tab.click(step) }
  for gap in ["500.01", "500"] {
    expect tab.count(css("dialog")) == 1 and tab.is_visible("3 close pairs")
    tab.type("Largest gap (mm)", gap)
    tab.click("Save")
  }

  expect tab.count(css("dialog")) == 0
  expect stored_design(tab).close_pairs[3..].map(pair => pair.max_gap) == [50_000]
}
