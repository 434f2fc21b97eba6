import ./fixtures { crossed_design, two_pin_part }
import ./schematic { schematic_of }

const bare = Schematic { parts: [], close_pairs: [] }
const resistors = "part | R1 R2 R3 | resistor | 4 | 2 | two edges | 2"

fn sound(lines: [Str], before: Schematic = bare) -> Schematic {
  match read_list(lines.join("\n"), before) {
    :sound(schematic) => schematic
    :faulty(found) => panic("line {found[0].line}: {found[0].message}")
  }
}

fn mistakes(lines: [Str], before: Schematic = bare) -> List<Text> {
  :faulty(found) = read_list(lines.join("\n"), before) else return []
  found.map(it => "{it.line}: {it.message}")
}

fn pins_of(field: Str) -> List<Text> {
  sound(["part | U1 | chip | 6 | 6 | four edges | {field}"]).parts[0].pins.map(pin => pin.name)
}

test "part and close lines are read in any order and any case" {
  lines = ["CLOSE | d1 r2 | 0", "", resistors, " Part|D1|led|0.5|200|One Edge|A k| Red, 0.1\" |"]
  pins: List<Pin> = [Pin { name: "A" }, Pin { name: "k" }]
  light = Part { name: "D1", kind: :light, width: 50, height: 20_000, layout: :one_edge, pins }
  expect sound(lines) == Schematic {
    parts: ["R1", "R2", "R3"].map(name => two_pin_part(name, none, none))
      + [Part { ..light, description: "Red, 0.1\"" }],
    close_pairs: [ClosePair { first: 1, second: 3, max_gap: 0 }],
  }
}

test "pins are taken as the form takes them" {
  expect pins_of("3") == ["1", "2", "3"]
  expect pins_of(each("3,", `"3"`)) == ["3"]
  expect pins_of(`A,A "B|C"`) == ["A", "A", "B|C"]
  expect pins_of(each("", "0", "| No pins")) == []
  expect pins_of("144").size == 144
}

test "every value that the forms would refuse is reported, once for its line" {
  expect mistakes([
    `part | C1 C2 | cap | 0.49 | 200.01 | two | 145 | "a" b`,
    `part | "" ABCDEFGHIJKLM ABCDEFGHIJKL "a"\n"b" | chip | 1.005 | 1 | one edge | "V IN"`,
    "part | | chip | 1 | 1 | one edge | 1",
    "close | C1 C2 | 500.01",
  ])
    == [
      "1: Give one of these kinds: chip, connector, resistor, capacitor, LED, crystal, button.",
      "1: Give a width from 0.5 to 200 mm, as a number such as 2.54.",
      "1: Give a height from 0.5 to 200 mm, as a number such as 2.54.",
      "1: Give a layout of one edge, two edges or four edges.",
      "1: A part can have from 0 to 144 pins.",
      `1: Put all of "a" b in quotes, and double those inside it.`,
      "2: Give it a name.",
      "2: The name ABCDEFGHIJKLM is longer than 12 characters.",
      "2: Give a width from 0.5 to 200 mm, as a number such as 2.54.",
      `2: A pin's name is one word with no commas, so it can't be "V IN".`,
      "2: A name can't have a line break.",
      "3: Give it a name.",
      "4: Give a gap from 0 to 500 mm, as a number such as 2.54.",
    ]
}

test "a value that a file gave is let through, but only unchanged and on its own part" {
  var before = schematic_of(crossed_design())
  before.parts[0].name = "A very long name"
  before.parts[0].description = " x "
  before.parts[0].pins[0].name = "V IN"
  rest = `chip | 1 | 1 | one edge | "V IN" EN | " x "`
  expect sound(["part | \"A very long name\" | {rest}"], before: before).parts[0].description
    == " x "
  expect mistakes(["part | \"a very long name\" R1 | {rest}"], before: before) == [
    "1: The name a very long name is longer than 12 characters.",
    `1: A pin's name is one word with no commas, so it can't be "V IN".`,
  ]

  expect sound([`part | " R1 " | chip | 1 | 1 | one edge | | " x "`], before: before).parts
      .map(it => "{it.name}{it.description}")
    == ["R1x"]
}

test "a line that can't be read is blamed, and not those that name its part" {
  expect mistakes([
    "close | R1 R2 | 1",
    "part R3",
    "part | R1 | resistor",
    "part | R2 | resistor | 4 | 2 | two edges | 2 | 10k | 1%",
    `part | "R4 | resistor | 4 | 2 | two edges | 2`,
    "close | R1 R2",
  ])
    == [
      "2: Start with part, group or close, and then a bar or a tab.",
      "3: Too few fields. A part line gives a name, kind, width, height, layout, pins and any description.",
      "4: Too many fields. A part line gives a name, kind, width, height, layout, pins and any description.",
      "5: A quote isn't closed.",
      "6: Too few fields. A close line gives two parts, and then their largest gap.",
    ]
}

test "a part or a pair that's given twice is blamed on the later line" {
  expect mistakes([
    "close | R1 R2 | 1",
    resistors,
    "close | r2 R1 | 2",
    "part | R4 r1 r4 | chip | 1 | 1 | one edge | 1",
  ])
    == [
      "3: The pair R1 and R2 is already on line 1.",
      "4: The part r1 is already on line 2.",
      "4: The part r4 is already on line 4.",
    ]
}

test "a pair needs two different parts from the list, and not just from the board" {
  expect mistakes([resistors, "close | {each("R1", "R1 r1", "R1 R2 R3", "")} | 1"])
    == ["2: Give two different parts."]
  expect mistakes(["close | J1 X | 1"], before: schematic_of(crossed_design()))
    == ["1: No part line gives J1.", "1: No part line gives X."]
}
