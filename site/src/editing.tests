import test_tabs { BrowserTab, css, wait }
import ./page_helpers {
  choose_pin, enter, figures, open_crossed, open_with, save_elsewhere, stored_design, threads,
}
import ./rules/examples
import ./rules/fixtures { crossed_design }
import ./rules/part { Pin }

with test_tabs

test "a new part is refused a taken name, and lands on a free spot" {
  tab = open_crossed()
  tab.click("Add part")
  tab.type("Name", "r1")
  tab.type("Width (mm)", "12.5")
  tab.type("Pins", "IN OUT GND")
  tab.click("Save")
  expect tab.is_visible("The name r1 is taken.")
  tab.type("Name", "")
  tab.click("Save")
  expect tab.texts(css(".rows strong")) == ["J1", "R1", "R2", "U1"]
  expect tab.attribute(css(".kind-chip .body"), "width") == "1250"
  expect tab.count(css(".kind-chip .pad")) == 3 and tab.count(css(".problem")) == 0
}

test "a part keeps its connections when it's changed, and takes its threads when it's removed" {
  tab = open_crossed()
  tab.click("Edit R1")
  tab.type("Name", "R9")
  tab.type("Pins", "2 1")
  tab.click("Save")
  expect figures(tab) == "28.0 | 28.0 mm | 0 | 0"
  tab.click("Remove R9")
  expect threads(tab) == ["650 500 2650 500"]
  for name in ["J1", "R2"] { tab.click("Remove {name}") }
  expect figures(tab) == "0.0 | 0.0 mm | 0 | 0"
}

test "another tab's save closes a form here, and can't be undone from here" {
  tab = open_crossed()
  tab.click("Remove R2")
  tab.click("Edit R1")
  save_elsewhere(tab, examples.empty_board())
  expect tab.count(css("dialog")) == 0 and tab.is_visible("0 parts") and tab.is_disabled("Undo")
}

test "Undo's shortcut can't change the parts under an open form" {
  tab = open_crossed()
  for step in ["Remove R1", "Edit R2"] { tab.click(step) }
  tab.press_in("Cancel", "ctrl+z")
  tab.type("Name", "R7")
  tab.click("Save")
  expect tab.texts(css(".rows strong")) == ["J1", "R7"]
}

test "groups are listed with their lines, and no move changes their pins" {
  tab = open_crossed()
  tab.click("Connections")
  expect tab.texts(css(".rows .words > span")) == ["A 1 line, 5.0 mm", "B 2 lines, 25.0 mm"]
  tab.focus("R1 on the board")
  for key in ["f", "r", "up"] {
    tab.press(key)
    expect tab.texts(css(".rows .words > small")) == ["J1.1, R1.2", "J1.2, R1.1, R2.1"]
    expect threads(tab).size == 3
  }

  tab.click("Disconnect B")
  expect threads(tab).size == 1
}

test "a new group needs two pins, and takes a pin out of its old group" {
  tab = open_crossed()
  tab.click("Connections")
  tab.click("Connect pins")
  tab.click("Save")
  expect tab.is_visible("Choose at least two pins.")
  for (typed, option) in [("r2.2", "R2.2"), ("r2.1", "R2.1 (leaves B)")] {
    choose_pin(tab, typed, option)
  }

  tab.click("Save")
  expect tab.texts(css(".rows .words > small")) == ["J1.1, R1.2", "J1.2, R1.1", "R2.1, R2.2"]
  expect figures(tab) == "18.0 | 13.0 mm | 1 | 0"
}

// Group A is given that name, and R2 two spare pins, which are then connected to each other.
fn connect_spares_beside(group: Text) -> BrowserTab {
  var design = crossed_design()
  design.parts[0].pins[0].group = group
  design.parts[1].pins[1].group = group
  design.parts[2].pins.push(Pin { name: "3" })
  tab = open_with(design)
  for step in ["Connections", "Connect pins"] { tab.click(step) }
  for pin in ["R2.2", "R2.3"] { choose_pin(tab, pin, pin) }

  tab.click("Save")
  tab
}

test "a new group leaves alone one that a file left without a name" {
  tab = connect_spares_beside("")
  expect tab.texts(css(".rows .words > small")) == ["J1.1, R1.2", "J1.2, R1.1, R2.1", "R2.2, R2.3"]
}

test "pins may share a name, and are numbered wherever they're named" {
  tab = open_crossed()
  tab.click("Edit J1")
  tab.type("Pins", "GND GND")
  for step in ["Save", "Connections"] { tab.click(step) }
  expect tab.texts(css(".rows .words > small")) == ["J1.GND#1, R1.2", "J1.GND#2, R1.1, R2.1"]
  expect tab.name_of(css(".kind-connector .pad:last-child")) == "J1.GND#2: B"
  tab.click("Connect pins")
  tab.type(css("#members"), "gnd")
  expect tab.texts(css("[role=option]")) == ["J1.GND#1 (leaves A)", "J1.GND#2 (leaves B)"]
}

test "a close pair is a problem until a suggestion brings it together" {
  tab = open_crossed()
  tab.click("Pairs")
  tab.click("Keep close")
  tab.type("Stays near", "J1")
  tab.click("Save")
  expect tab.is_visible("Choose two different parts.")
  tab.type("Stays near", "R2")
  tab.click("Save")
  expect tab.is_visible("19 mm apart, of 3 allowed")
  expect tab.texts(css(".problem")) == ["R2 is 16 mm too far from J1"]
  wait(1s)
  tab.click(css(".suggestion:first-child"))
  expect tab.count(css(".problem")) == 0
  tab.click("Release J1 and R2")
  expect tab.is_visible("0 close pairs")
}

test "a smaller board takes its screws with it, and reports the parts that it leaves behind" {
  tab = open_crossed()
  tab.click("Board")
  enter(tab, "Width", "20")
  expect tab.value("Screw 1 X") == "15.00"
  expect tab.texts(css(".problem")) == ["R2 is over the board's edge"]
  tab.click("Add screw")
  enter(tab, "Screw 2 diameter", "12")
  expect tab.texts(css(".problem"))[0] == "R1 is in a screw's clear area"
  tab.click("Remove screw 2")
  expect tab.count(css(".problem")) == 1 and tab.count(css(".screw")) == 1
}

test "a new group leaves another alone, whatever that one is called" (name: Text) {
  design = stored_design(connect_spares_beside(name))
  expect design.parts[0].pins.map(pin => pin.group) == [some(name), some("B")]
  expect design.parts[1].pins.map(pin => pin.group) == [some("B"), some(name)]
}

test "a form's own save isn't taken for a change elsewhere" {
  tab = open_crossed()
  for step in ["Add part", "Save"] { tab.click(step) }
  wait(1s)
  expect tab.is_visible("4 parts") and tab.count(css(".toast")) == 0
}
