// Retyping a part's pins in its form.
import test_tabs { BrowserTab, css }
import ./page_helpers { open_crossed, open_with, stored_design }
import ./rules/fixtures { crossed_design }
import ./rules/part { Pin }

with test_tabs

// R2 is given these pins, each in the group at its place, where "-" is none.
fn open_with_pins(names: Str, groups: Str) -> BrowserTab {
  var design = crossed_design()
  design.parts[2].pins = []
  for i, name in names.words().list() {
    group = groups.words().list()[i]
    design.parts[2].pins.push(Pin { name, group: if group == "-" { none } else { "{group}" } })
  }

  open_with(design)
}

// Returns what the form warned of, and then each pad's group once it has been saved.
fn retype(tab: BrowserTab, typed: Str) -> (Text, Text) {
  tab.click("Edit R2")
  tab.type("Pins", typed)
  warning = tab.texts(css("dialog .warning")).join(" ")
  tab.click("Save")
  (warning, stored_design(tab).parts[2].pins.map(pin => pin.group else "-").join(" "))
}

test "renaming a pin moves no connection, and the form says that adding one would" {
  tab = open_with_pins("IO IO IO IO", "A B - -")
  expect retype(tab, "LED IO IO IO") == ("", "A B - -")
  tab.click("Undo")
  expect retype(tab, "EN IO IO IO IO") == ("This moves A, B to other pads.", "- A B - -")
}

test "a pin that takes a later one's name leaves that one's connection alone" {
  tab = open_with_pins("NC VCC OUT GND", "- - - GND")
  expect retype(tab, "GND VCC OUT GND") == ("", "- - - GND")
}

test "a pin that gives up a later one's name leaves both connections alone" {
  tab = open_with_pins("GND VCC OUT GND", "AGND - - DGND")
  expect retype(tab, "AGND VCC OUT GND") == ("", "AGND - - DGND")
}

test "the form says which connections would move, and which would go" {
  tab = open_with_pins("TX RX", "A B")
  expect retype(tab, "RX TX") == ("This moves A, B to other pads.", "B A")
  other = open_with_pins("IN OUT", "A B")
  expect retype(other, "OUT EN")
    == ("This moves B to another pad. This disconnects a pin from A.", "B -")
}

test "the part's form says which connections the pins that are typed would lose" {
  tab = open_crossed()
  tab.click("Edit R1")
  tab.type("Pins", "IN 2 EN")
  expect tab.texts(css("dialog .warning")) == ["This disconnects a pin from B."]
}

type Name = io | gnd | led
type Names = List<Name> where it.size <= 4
type Group = first | second
type Pads = List<(Name, Group?)> where it.size <= 4

test "whatever is typed, the form names just the groups whose pads then change" (
  pads: Pads,
  typed: Names,
) {
  was = pads.map(pad => pad.1?.name else "-")
  tab = open_with_pins(pads.map(pad => pad.0.name).join(" "), was.join(" "))
  (warning, saved) = retype(tab, typed.map(it => it.name).join(" "))
  now = saved.words().list()
  (moving, going) = warning.cut_text("disconnects")
  for group in Group.all.map(it => it.name) {
    has_new_pad = now.size.any_below(i => now[i] == group and was.get(i) != group)
    has_fewer_pads = now.count(it => it == group) < was.count(it => it == group)
    expect moving.contains(group) == has_new_pad
    expect (going else "").contains(group) == has_fewer_pads
  }
}

type PinNumber = Int where 0 <= it <= 4
type PinNumbers = List<PinNumber> where it.size <= 4

test "whatever pins are typed, the connections that go are just those that the form warned of" (
  numbers: PinNumbers,
) {
  tab = open_crossed()
  tab.click("Edit J1")
  tab.type("Pins", numbers.map(number => "{number}").join(" "))
  warning = tab.texts(css("dialog .warning")).filter(it => not it.starts_with("This moves"))
  tab.click("Save")
  pins = stored_design(tab).parts[0].pins
  lost = ["A", "B"].filter(group => not pins.any(pin => pin.group == group))
  expect warning == match lost {
    [] => []
    [one] => ["This disconnects a pin from {one}."]
    else => ["This disconnects pins from A, B."]
  }
}
