// Editing the whole circuit as a list.
import test_tabs { BrowserTab, css, open_tab, wait }
import ./page_helpers {
  choose_pin, open_crossed, open_with, paste_list, save_elsewhere, store_design, stored_design,
  untangle,
}
import ./rules/board { Board }
import ./rules/design { Design }
import ./rules/examples
import ./rules/fixtures { crossed_design }

with test_tabs

const timer = """
  part | J1 | connector | 10 | 5 | one edge | VCC GND | Power
  part | U1 | chip | 6 | 6 | two edges | VCC GND OUT GND | Timer
  part | R1 R2 | resistor | 4 | 2 | two edges | 2
  group | VCC | J1.VCC U1.VCC R1.1
  group | GND | J1.GND U1.GND
  group | OUT | U1.OUT R1.2 R2.1
  group | gnd | r2.2
  close | U1 R1 | 20
  """

fn new_board_with(text: Str) -> BrowserTab {
  tab = open_with(examples.empty_board())
  tab.click("Edit as list")
  paste_list(tab, text)
  tab
}

fn outcome(tab: BrowserTab) -> List<Text> { tab.texts(css("#outcome p")) }

// Such as "GND 3 lines", for each group.
fn line_counts(tab: BrowserTab) -> List<Text> {
  tab.click("Connections")
  tab.texts(css("[role=tabpanel] .words > span")).map(row => "{row.cut(',').0}")
}

test "a list is announced, applied and undone as one step" {
  tab = new_board_with(timer)
  expect outcome(tab)
    == ["Adds 4 parts: J1, U1, R1, R2", "Adds 3 groups: GND, OUT, VCC", "Adds 1 pair"]
  tab.click("Apply")
  expect line_counts(tab) == ["GND 3 lines", "OUT 2 lines", "VCC 2 lines"]
  expect tab.texts(css("[role=tabpanel] .words > small"))[0] == "J1.GND, U1.GND#1, U1.GND#2, R2.2"
  expect tab.count(css(".thread")) == 7 and tab.count(css(".problem")) == 0
  applied = stored_design(tab)
  tab.click("Undo")
  expect stored_design(tab) == examples.empty_board() and tab.is_disabled("Undo")

  tab.click("Edit as list")
  paste_list(tab, timer.lines().map(line => "\t{line.replace(" | ", "\t")}\t\r\n").join(""))
  tab.click("Apply")
  expect stored_design(tab) == applied
}

fn groups_of_u1(tab: BrowserTab) -> List<Text> {
  stored_design(tab).parts[1].pins.map(pin => pin.group else "-")
}

test "a list can connect only the second GND, which stays so when the pins are retyped" {
  tab = new_board_with(timer.replace("U1.GND", "U1.GND#2"))
  tab.click("Apply")
  expect line_counts(tab)[0] == "GND 2 lines" and groups_of_u1(tab) == ["VCC", "-", "OUT", "GND"]
  for step in ["Parts", "Edit U1"] { tab.click(step) }
  tab.type("Pins", "GND VCC OUT GND NC NC")
  tab.click("Save")
  expect groups_of_u1(tab) == ["-", "VCC", "OUT", "GND", "-", "-"]
}

const five_mistakes = """
  group | OUT | J1.VCC
  group | X | U1.GND#3
  part | r1 | resistor | 4 | 2 | two edges | 2
  part | C1 | capacitor | 0.4 | 2 | two edges | 2
  close | U1 U1 | 1
  """

test "mistakes are shown together, the text stays, and nothing can be applied" {
  text = "{timer}\n{five_mistakes}"
  tab = new_board_with(text)
  expect outcome(tab) == [
    "Line 9: J1.VCC can't be in both VCC, on line 4, and OUT.",
    "Line 10: U1 has no pin GND#3.",
    "Line 11: The part r1 is already on line 3.",
    "Line 12: Give a width from 0.5 to 200 mm, as a number such as 2.54.",
    "Line 13: Give two different parts.",
  ]

  expect tab.is_disabled("Apply") and tab.value("List") == text
  tab.fire_event(css("dialog form"), "submit")
  expect stored_design(tab) == examples.empty_board() and tab.value("List") == text
}

fn expect_unmoved(before: Design, after: Design, count: Int) {
  expect after.parts.count(part => before.find(part.name) is not none) == count
  expect after.board == before.board and after.kept.map(it => it.name) == ["Try 1"]
  for i, part in after.parts {
    was = before.find(part.name) else continue
    expect after.poses[i] == before.poses[was] and part.is_pinned == before.parts[was].is_pinned
    expect after.kept[0].poses[i] == before.kept[0].poses[was]
  }
}

const third_capacitor = """
  part | C3 | capacitor | 4.4 | 2.2 | two edges | 2
  group | 3V3 | C3.1
  group | GND | C3.2
  """

test "a new version of the badge's list keeps the arrangement" {
  set_time_limit(180s)
  tab = open_with(examples.weather_badge())
  untangle(tab)
  for step in ["Select R1", "Flip", "Keep this one", "Edit as list"] { tab.click(step) }
  before = stored_design(tab)
  var lines = tab.value("List").lines().map(line => "{line}")
  expect lines.map(line => "{line.cut(' ').0}").join("")
    == "part".repeat(15) + "group".repeat(15) + "close".repeat(3)

  lines.retain(line => not line.starts_with("part | R4") and not line.starts_with("part | D2"))
  paste_list(tab, lines.join("\n"))
  expect [17, 20, 25].map(number => "{lines[number - 1].split('|').list()[1]}")
    == [" GND ", " LED2 ", " SUN "]
  expect outcome(tab) == [
    "Line 17: No part line gives D2.",
    "Line 20: No part line gives R4.",
    "Line 20: No part line gives D2.",
    "Line 25: No part line gives R4.",
  ]

  _ = lines.remove(19)
  mended = lines.join("\n").replace(" D2.GND", "").replace(" R4.SUN", "")
  paste_list(tab, "{mended}\n{third_capacitor}")
  expect outcome(tab) == [
    "Removes 2 parts: R4, D2",
    "Removes 1 group: LED2",
    "Changes 3 groups: 3V3, GND, SUN",
    "Adds 1 part: C3",
  ]

  tab.click("Apply")
  after = stored_design(tab)
  expect tab.is_visible("14 parts") and line_counts(tab).size == 14
  expect line_counts(tab).has("SUN 0 lines")
  expect_unmoved(before, after, 13)
  expect after.poses[9].side == :bottom and after.kept[0].poses[9].side == :bottom
  expect not tab.has_text(css("[aria-label=Checks]"), "C3")
}

test "parts that are reordered or resized stay where they were, with their pairs" {
  tab = open_tab("/")
  for step in ["Keep this one", "Edit as list"] { tab.click(step) }
  before = stored_design(tab)
  lines = tab.value("List").lines().map(line => line.replace("connector | 13", "connector | 40"))
  paste_list(tab, (lines[..15].reversed() + lines[15..]).join("\n"))
  expect outcome(tab) == ["Changes 1 part: J2", "Changes the order of the parts"]
  tab.click("Apply")
  expect tab.texts(css(".tag"))[0] == "D2"
  expect_unmoved(before, stored_design(tab), 15)
  expect tab.texts(css(".problem"))[..2]
    == ["J2 is over the board's edge", "J2 is in a screw's clear area"]
  tab.click("Pairs")
  expect tab.texts(css("[role=tabpanel] strong")) == ["Y1 and U1", "C2 and U1", "C1 and U2"]
}

fn add_by_form(tab: BrowserTab, name: Str, description: Str, pins: Str) {
  tab.click("Add part")
  for (field, text) in [("Name", name), ("Description", description), ("Pins", pins)] {
    tab.type(field, text)
  }

  tab.click("Save")
}

fn connect_by_form(tab: BrowserTab, name: Str, pins: [Str]) {
  tab.click("Connect pins")
  tab.type("Name", name)
  for pin in pins { choose_pin(tab, pin, pin) }

  tab.click("Save")
}

test "with awkward names from the forms, the list as it's written changes nothing" {
  set_time_limit(120s)
  tab = open_with(examples.empty_board())
  add_by_form(tab, "LED 1", `10k | 1%, "thin"`, "2")
  add_by_form(tab, "U.2", "", "P1.0 RESET# A A A#2")
  add_by_form(tab, "T", "", "3,")
  add_by_form(tab, "X", "", "1")
  tab.click("Connections")
  connect_by_form(tab, "D+ | D-", ["U.2.A#2", "LED 1.1"])
  connect_by_form(tab, "N", [`U.2."A#2"`, "T.3"])
  connect_by_form(tab, "Lone", ["U.2.RESET#", "X.1"])
  for step in ["Parts", "Remove X"] { tab.click(step) }
  expect groups_of_u1(tab) == ["-", "Lone", "-", "D+ | D-", "N"]
  saved = tab.stored(:local, "design")

  tab.click("Edit as list")
  expect outcome(tab) == ["This list changes nothing."]
  tab.click("Apply")
  expect tab.count(css("dialog")) == 0 and tab.stored(:local, "design") == saved
  tab.click("Undo")
  expect tab.is_visible("Select X")
}

test "a file's line breaks and tabs get through the text field unchanged" {
  var design = crossed_design()
  design.parts[0].name = "a\r\nb"
  design.parts[0].description = "\tone\rtwo\u{2028}\u{0}\n"
  tab = open_with(design)
  tab.click("Edit as list")
  tab.paste("List", "\n")
  expect outcome(tab) == ["This list changes nothing."]
  tab.click("Apply")
  expect stored_design(tab) == design and tab.is_disabled("Undo")
}

fn expect_usable(tab: BrowserTab, width: Int) {
  for target in [css("dialog"), css("#outcome"), "Apply"] {
    box = tab.bounding_box(target)
    expect 0.0 <= box.x and box.x + box.width <= F64(width)
    expect 0.0 <= box.y and box.y + box.height <= 700.0
  }

  expect not tab.overflows_horizontally(css("dialog"))
  expect not tab.overflows_horizontally(css("#outcome"))
}

test "a chain of 120 resistors is pasted in, in a wide window or a narrow one" {
  set_time_limit(180s)
  width = each(1280, 390)
  parts = List.filled_by(120, i => "part | R{i + 1} | resistor | 4 | 2 | two edges | 2\n").join("")
  groups = List.filled_by(119, i => "group | N{i + 1} | R{i + 1}.2 R{i + 2}.1\n").join("")
  tab = open_with(Design { board: Board { name: "Chain", width: 10_000, height: 8000 } })
  tab.resize(width, 700)
  tab.click("Edit as list")
  paste_list(tab, groups)
  expect outcome(tab).size == 238
  expect_usable(tab, width)
  paste_list(tab, parts + groups)
  expect_usable(tab, width)
  tab.click("Apply")
  expect tab.count(css(".thread")) == 119 and tab.count(css(".problem")) == 0
}

test "Cancel changes nothing, and the list starts afresh next time" {
  tab = open_crossed()
  tab.click("Edit as list")
  written = tab.value("List")
  paste_list(tab, timer)
  for step in ["Cancel", "Edit as list"] { tab.click(step) }
  expect stored_design(tab) == crossed_design() and tab.value("List") == written
}

test "the keyboard can get from the text to Apply, and only a second Escape cancels" {
  tab = new_board_with(timer)
  for key in ["escape", "tab", "tab"] { tab.press(key) }
  expect tab.is_focused("Apply") and tab.value("List") == timer
  tab.press("escape")
  expect tab.count(css("dialog")) == 0 and stored_design(tab) == examples.empty_board()
}

test "the list closes if another tab changes the circuit, and keeps that tab's moves otherwise" {
  tab = open_crossed()
  tab.click("Edit as list")
  paste_list(tab, tab.value("List").replace("connector", "chip"))
  var theirs = crossed_design()
  theirs.place(2, theirs.poses[2].flipped())
  is_circuit_changed = each(false, true)
  if is_circuit_changed { theirs.remove_part(1) }
  save_elsewhere(tab, theirs)
  if not is_circuit_changed {
    tab.click("Apply")
    theirs.parts[0].kind = :chip
  }

  expect tab.count(css("dialog")) == 0 and stored_design(tab) == theirs
}

test "the search for suggestions waits while the list is open" {
  tab = open_crossed()
  tab.click("Edit as list")
  var theirs = crossed_design()
  theirs.place(2, theirs.poses[2].turned(1))
  store_design(tab, theirs)
  wait(2s)
  expect tab.count(css(".suggestion")) == 0
  tab.click("Cancel")
  wait(1s)
  expect tab.count(css(".suggestion")) > 0
}

test "undoing a new order doesn't send the parts gliding from each other's places" {
  tab = open_crossed()
  tab.click("Edit as list")
  paste_list(tab, tab.value("List").lines().reversed().join("\n"))
  for step in ["Apply", "Undo"] { tab.click(step) }
  expect tab.attribute(css(".kind-connector"), "transform")
    == "translate(500 500) rotate(0) scale(1 1)"
}
