// Editing the whole circuit as a list.
import json
import test_tabs { BrowserTab, css, open_tab, wait }
import ./page_helpers { open_crossed, open_with, stored_design }
import ./rules/examples
import ./rules/fixtures { crossed_design }

with test_tabs

const timer = """
  part | J1 | connector | 10 | 5 | one edge | VCC GND | Power
  part | U1 | chip | 6 | 6 | two edges | VCC GND OUT GND | Timer
  part | R1 R2 | resistor | 4 | 2 | two edges | 2
  group | VCC | J1.VCC U1.VCC R1.1
  group | GND | J1.GND U1.GND
  group | OUT | U1.OUT R1.2 R2.1
  group | gnd | r2.2
  close | U1 R1 | 20
  """

fn paste_list(tab: BrowserTab, text: Str) {
  tab.type("List", "")
  tab.paste("List", text)
}

fn new_board_with(text: Str) -> BrowserTab {
  tab = open_with(examples.empty_board())
  tab.click("Edit as list")
  paste_list(tab, text)
  tab
}

fn outcome(tab: BrowserTab) -> List<Text> { tab.texts(css("#outcome p")) }

// Such as "GND 3 lines", for each group.
fn line_counts(tab: BrowserTab) -> List<Text> {
  tab.click("Connections")
  tab.texts(css(".rows .words > span")).map(row => "{row.cut(',').0}")
}

test "case 1: a list is announced, applied and undone as one step" {
  tab = new_board_with(timer)
  expect outcome(tab)
    == ["Adds 4 parts: J1, U1, R1, R2", "Adds 3 groups: GND, OUT, VCC", "Adds 1 pair"]
  tab.click("Apply")
  expect line_counts(tab) == ["GND 3 lines", "OUT 2 lines", "VCC 2 lines"]
  expect tab.texts(css(".rows .words > small"))[0] == "J1.GND, U1.GND#1, U1.GND#2, R2.2"
  expect tab.count(css(".thread")) == 7 and tab.count(css(".problem")) == 0
  applied = stored_design(tab)
  tab.click("Undo")
  expect stored_design(tab) == examples.empty_board() and tab.is_disabled("Undo")

  tab.click("Edit as list")
  paste_list(tab, timer.lines().map(line => "\t{line.replace(" | ", "\t")}\t\r\n").join(""))
  tab.click("Apply")
  expect stored_design(tab) == applied
}

fn groups_of_u1(tab: BrowserTab) -> List<Text> {
  stored_design(tab).parts[1].pins.map(pin => pin.group else "-")
}

test "case 2: only the second GND is connected, and stays so when the pins are retyped" {
  tab = new_board_with(timer.replace("U1.GND", "U1.GND#2"))
  tab.click("Apply")
  expect line_counts(tab)[0] == "GND 2 lines" and groups_of_u1(tab) == ["VCC", "-", "OUT", "GND"]
  for step in ["Parts", "Edit U1"] { tab.click(step) }
  tab.type("Pins", "GND VCC OUT GND NC NC")
  tab.click("Save")
  expect groups_of_u1(tab) == ["-", "VCC", "OUT", "GND", "-", "-"]
}

const five_mistakes = """
  group | OUT | J1.VCC
  group | X | U1.GND#3
  part | r1 | resistor | 4 | 2 | two edges | 2
  part | C1 | capacitor | 0.4 | 2 | two edges | 2
  close | U1 U1 | 1
  """

test "case 3: mistakes are shown together, the text stays, and nothing can be applied" {
  text = "{timer}\n{five_mistakes}"
  tab = new_board_with(text)
  expect outcome(tab) == [
    "Line 9: J1.VCC can't be in both VCC, on line 4, and OUT.",
    "Line 10: U1 has no pin GND#3.",
    "Line 11: The part r1 is already on line 3.",
    "Line 12: Give a width from 0.5 to 200 mm, as a number such as 2.54.",
    "Line 13: Give two different parts.",
  ]

  expect tab.is_disabled("Apply") and tab.value("List") == text
  tab.fire_event(css("dialog form"), "submit")
  expect stored_design(tab) == examples.empty_board() and tab.value("List") == text
}

test "Cancel changes nothing, and the list starts afresh next time" {
  tab = open_crossed()
  tab.click("Edit as list")
  written = tab.value("List")
  paste_list(tab, timer)
  for step in ["Cancel", "Edit as list"] { tab.click(step) }
  expect stored_design(tab) == crossed_design() and tab.value("List") == written
}

test "the keyboard can get from the text to Apply, and only a second Escape cancels" {
  tab = new_board_with(timer)
  for key in ["escape", "tab", "tab"] { tab.press(key) }
  expect tab.is_focused("Apply") and tab.value("List") == timer
  tab.press("escape")
  expect tab.count(css("dialog")) == 0 and stored_design(tab) == examples.empty_board()
}

test "the list closes if another tab changes the circuit, and keeps that tab's moves otherwise" {
  tab = open_crossed()
  tab.click("Edit as list")
  paste_list(tab, tab.value("List").replace("connector", "chip"))
  var theirs = crossed_design()
  theirs.place(2, theirs.poses[2].flipped())
  is_circuit_changed = each(false, true)
  if is_circuit_changed { theirs.remove_part(1) }
  tab.store(:local, "design", json.encode(theirs))
  wait(1s)
  if not is_circuit_changed {
    tab.click("Apply")
    theirs.parts[0].kind = :chip
  }

  expect tab.count(css("dialog")) == 0 and stored_design(tab) == theirs
}
