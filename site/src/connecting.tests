// The list of connections, and the form that makes a group of pins.
import test_tabs { BrowserTab, css }
import ./page_helpers {
  choose_pin, figures, open_crossed, open_with, save_elsewhere, stored_design, threads,
}
import ./rules/fixtures { crossed_design }
import ./rules/groups { without_group }
import ./rules/part { Pin }

with test_tabs

test "groups are listed with their lines, and no move changes their pins" {
  tab = open_crossed()
  tab.click("Connections")
  expect tab.texts(css(".rows .words > span")) == ["A 1 line, 5.0 mm", "B 2 lines, 25.0 mm"]
  tab.focus("R1 on the board")
  for key in ["f", "r", "up"] {
    tab.press(key)
    expect tab.texts(css(".rows .words > small")) == ["J1.1, R1.2", "J1.2, R1.1, R2.1"]
    expect threads(tab).size == 3
  }

  tab.click("Disconnect B")
  expect threads(tab).size == 1
}

test "a new group needs two pins, and takes a pin out of its old group" {
  tab = open_crossed()
  tab.click("Connections")
  tab.click("Connect pins")
  tab.click("Save")
  expect tab.is_visible("Choose at least two pins.")
  for (typed, option) in [("r2.2", "R2.2"), ("r2.1", "R2.1 (leaves B)")] {
    choose_pin(tab, typed, option)
  }

  tab.click("Save")
  expect tab.texts(css(".rows .words > small")) == ["J1.1, R1.2", "J1.2, R1.1", "R2.1, R2.2"]
  expect figures(tab) == "18.0 | 13.0 mm | 1 | 0"
}

// Group A is given that name, and R2 two spare pins, which are then connected to each other.
fn connect_spares_beside(group: Text) -> BrowserTab {
  var design = crossed_design()
  design.parts[0].pins[0].group = group
  design.parts[1].pins[1].group = group
  design.parts[2].pins.push(Pin { name: "3" })
  tab = open_with(design)
  for step in ["Connections", "Connect pins"] { tab.click(step) }
  for pin in ["R2.2", "R2.3"] { choose_pin(tab, pin, pin) }

  tab.click("Save")
  tab
}

test "a new group leaves alone one that a file left without a name" {
  tab = connect_spares_beside("")
  expect tab.texts(css(".rows .words > small")) == ["J1.1, R1.2", "J1.2, R1.1, R2.1", "R2.2, R2.3"]
}

test "a new group leaves another alone, whatever that one is called" (name: Text) {
  design = stored_design(connect_spares_beside(name))
  expect design.parts[0].pins.map(pin => pin.group) == [some(name), some("B")]
  expect design.parts[1].pins.map(pin => pin.group) == [some("B"), some(name)]
}

test "pins may share a name, and are numbered wherever they're named" {
  tab = open_crossed()
  tab.click("Edit J1")
  tab.type("Pins", "GND GND")
  for step in ["Save", "Connections"] { tab.click(step) }
  expect tab.texts(css(".rows .words > small")) == ["J1.GND#1, R1.2", "J1.GND#2, R1.1, R2.1"]
  expect tab.name_of(css(".kind-connector .pad:last-child")) == "J1.GND#2: B"
  tab.click("Connect pins")
  tab.type(css("#members"), "gnd")
  expect tab.texts(css("[role=option]")) == ["J1.GND#1 (leaves A)", "J1.GND#2 (leaves B)"]
}

test "a group's threads light up while its row has the focus" {
  tab = open_crossed()
  tab.click("Connections")
  tab.focus("Edit B")
  expect tab.count(css(".thread.lit")) == 2
}

test "a group's threads don't stay lit once its list has gone" {
  tab = open_crossed()
  tab.click("Connections")
  tab.hover("Edit A")
  expect tab.count(css(".thread.faint")) == 2
  tab.press_in("Connections", "right")
  expect tab.count(css(".thread.faint")) == 0
}

type Leaving = moves_away | changes_list | group_goes

test "however a group was lit, and however its row is left, the threads go back to normal" {
  tab = open_crossed()
  tab.click("Connections")
  is_by_key = each(true, false)
  if is_by_key { tab.focus("Edit B") } else { tab.hover("Edit B") }
  expect (tab.count(css(".thread.lit")), tab.count(css(".thread.faint"))) == (2, 1)
  match each(Leaving.all) {
    :moves_away => if is_by_key { tab.focus("Help") } else { tab.hover("Help") }
    :changes_list => tab.press_in("Connections", "left")
    :group_goes => {
      var theirs = crossed_design()
      theirs.set_parts(without_group(theirs.parts, "B"))
      save_elsewhere(tab, theirs)
    }
  }

  expect tab.count(css(".thread")) > 0 and tab.count(css(".thread.lit, .thread.faint")) == 0
}
