// README.md's example, step by step. If this changes, so must that.
import test_tabs { css, open_tab, wait }
import ./page_helpers { enter, figures, paste_list, untangle }

with test_tabs

const blinker = """
  part | J1 | connector | 10 | 5 | one edge | VCC GND | Power
  part | U1 | chip | 6 | 6 | two edges | VCC GND OUT GND | Timer
  part | R1 | resistor | 4 | 2 | two edges | 2
  part | D1 | LED | 4 | 2 | two edges | A K
  group | VCC | J1.VCC U1.VCC
  group | GND | J1.GND U1.GND D1.K
  group | OUT | U1.OUT R1.1
  group | LED | R1.2 D1.A
  close | U1 R1 | 3
  """

test "a pasted list is untangled and exported just as README.md shows" {
  tab = open_tab("/")
  for step in ["New", "Empty board", "Replace", "Edit as list"] { tab.click(step) }
  paste_list(tab, blinker)
  expect tab.texts(css("#outcome p"))
    == ["Adds 4 parts: J1, U1, R1, D1", "Adds 4 groups: GND, LED, OUT, VCC", "Adds 1 pair"]
  for step in ["Apply", "Select J1"] { tab.click(step) }
  enter(tab, "Y", "2.5")
  tab.click("Pin")
  wait(1s)
  expect figures(tab) == "97.6 | 67.6 mm | 6 | 0"
  expect tab.texts(css(".problem")) == ["R1 is 3 mm too far from U1"]
  untangle(tab)
  expect figures(tab) == "23.1 | 23.1 mm | 0 | 0" and tab.count(css(".problem")) == 0
  for step in ["Export", "Download CSV"] { tab.click(step) }
  file = tab.downloads()[0]
  expect file.name == "New board positions.csv"
  expect file.text().lines() == [
    "Designator,Description,X (mm),Y (mm),Rotation,Side",
    "J1,Power,25.00,2.50,0,top",
    "U1,Timer,24.00,8.50,90,top",
    "R1,,24.50,14.00,90,top",
    "D1,,22.00,14.00,270,top",
  ]
}
