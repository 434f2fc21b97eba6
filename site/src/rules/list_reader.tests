import ./fixtures { crossed_design, two_pin_part }
import ./groups { groups_of }
import ./schematic { schematic_of }

const bare = Schematic { parts: [], close_pairs: [] }
const resistors = "part | R1 R2 R3 | resistor | 4 | 2 | two edges | 2"

fn sound(lines: [Str], before: Schematic = bare) -> Schematic {
  match read_list(lines.join("\n"), before) {
    :sound(schematic) => schematic
    :faulty(found) => panic("line {found[0].line}: {found[0].message}")
  }
}

fn mistakes(lines: [Str], before: Schematic = bare) -> List<Text> {
  :faulty(found) = read_list(lines.join("\n"), before) else return []
  found.map(it => "{it.line}: {it.message}")
}

fn pins_of(field: Str) -> List<Text> {
  sound(["part | U1 | chip | 6 | 6 | four edges | {field}"]).parts[0].pins.map(pin => pin.name)
}

test "part and close lines are read in any order and any case" {
  lines = ["CLOSE | d1 r2 | 0", "", resistors, " Part|D1|led|0.5|200|One Edge|A k| Red, 0.1\" |"]
  pins: List<Pin> = [Pin { name: "A" }, Pin { name: "k" }]
  light = Part { name: "D1", kind: :light, width: 50, height: 20_000, layout: :one_edge, pins }
  expect sound(lines) == Schematic {
    parts: ["R1", "R2", "R3"].map(name => two_pin_part(name, none, none))
      + [Part { ..light, description: "Red, 0.1\"" }],
    close_pairs: [ClosePair { first: 1, second: 3, max_gap: 0 }],
  }
}

test "pins are taken as the form takes them" {
  expect pins_of("3") == ["1", "2", "3"]
  expect pins_of(each("3,", `"3"`)) == ["3"]
  expect pins_of(`A,A "B|C"`) == ["A", "A", "B|C"]
  expect pins_of(each("", "0", "| No pins")) == []
  expect pins_of("144").size == 144
}

test "every value that the forms would refuse is reported, once for its line" {
  expect mistakes([
    `part | C1 C2 | cap | 0.49 | 200.01 | two | 145 | "a" b`,
    `part | "" ABCDEFGHIJKLM ABCDEFGHIJKL "a"\n"b" | chip | 1.005 | 1 | one edge | "V IN"`,
    "part | | chip | 1 | 1 | one edge | 1",
    "close | C1 C2 | 500.01",
  ])
    == [
      "1: Give one of these kinds: chip, connector, resistor, capacitor, LED, crystal, button.",
      "1: Give a width from 0.5 to 200 mm, as a number such as 2.54.",
      "1: Give a height from 0.5 to 200 mm, as a number such as 2.54.",
      "1: Give a layout of one edge, two edges or four edges.",
      "1: A part can have from 0 to 144 pins.",
      `1: Put all of "a" b in quotes, and double those inside it.`,
      "2: Give it a name.",
      "2: The name ABCDEFGHIJKLM is longer than 12 characters.",
      "2: Give a width from 0.5 to 200 mm, as a number such as 2.54.",
      `2: A pin's name is one word with no commas, so it can't be "V IN".`,
      "2: A name can't have a line break.",
      "3: Give it a name.",
      "4: Give a gap from 0 to 500 mm, as a number such as 2.54.",
    ]
}

test "a value that a file gave is let through, but only unchanged and on its own part" {
  var before = schematic_of(crossed_design())
  before.parts[0].name = "A very long name"
  before.parts[0].description = " x "
  before.parts[0].pins[0].name = "V IN"
  rest = `chip | 1 | 1 | one edge | "V IN" EN | " x "`
  expect sound(["part | \"A very long name\" | {rest}"], before: before).parts[0].description
    == " x "
  expect mistakes(["part | \"a very long name\" R1 | {rest}"], before: before) == [
    "1: The name a very long name is longer than 12 characters.",
    `1: A pin's name is one word with no commas, so it can't be "V IN".`,
  ]

  expect sound([`part | " R1 " | chip | 1 | 1 | one edge | | " x "`], before: before).parts
      .map(it => "{it.name}{it.description}")
    == ["R1x"]
}

test "a line that can't be read is blamed, and not those that name its part" {
  expect mistakes([
    "close | R1 R2 | 1",
    "part R3",
    "part | R1 | resistor",
    "part | R2 | resistor | 4 | 2 | two edges | 2 | 10k | 1%",
    `part | "R4 | resistor | 4 | 2 | two edges | 2`,
    "close | R1 R2",
  ])
    == [
      "2: Start with part, group or close, and then a bar or a tab.",
      "3: Too few fields. A part line gives a name, kind, width, height, layout, pins and any description.",
      "4: Too many fields. A part line gives a name, kind, width, height, layout, pins and any description.",
      "5: A quote isn't closed.",
      "6: Too few fields. A close line gives two parts, and then their largest gap.",
    ]
}

test "a part or a pair that's given twice is blamed on the later line" {
  expect mistakes([
    "close | R1 R2 | 1",
    resistors,
    "close | r2 R1 | 2",
    "part | R4 r1 r4 | chip | 1 | 1 | one edge | 1",
  ])
    == [
      "3: The pair R1 and R2 is already on line 1.",
      "4: The part r1 is already on line 2.",
      "4: The part r4 is already on line 4.",
    ]
}

test "a pair needs two different parts from the list, and not just from the board" {
  expect mistakes([resistors, "close | {each("R1", "R1 r1", "R1 R2 R3", "")} | 1"])
    == ["2: Give two different parts."]
  expect mistakes(["close | J1 X | 1"], before: schematic_of(crossed_design()))
    == ["1: No part line gives J1.", "1: No part line gives X."]
}

const chip = "part | U1 | chip | 6 | 6 | two edges | VCC GND OUT GND"

fn groups(lines: [Str], before: Schematic = bare) -> List<Text> {
  parts = sound(lines, before: before).parts
  groups_of(parts).map(group => "{group.name}: {group.pins.map(ref => ref.label(parts)).join(" ")}")
}

test "lines of one name add up, a repeated pin counts once, and a shared name connects nothing" {
  expect groups(["group | Gnd | u1.GND R1.1", chip, "group | GND | R2.1, U1.GND#1", resistors])
    == ["Gnd: U1.GND#1 U1.GND#2 R1.1 R2.1"]
  expect groups([chip, "group | A | U1.GND#2 U1.GND#2", "group | B | U1.VCC#1"])
    == ["A: U1.GND#2", "B: U1.VCC"]
}

test "a group keeps its spelling while any line has it, and a file's two alike stay apart" {
  before = Schematic {
    ..bare,
    parts: [two_pin_part("R1", "GND", "a"), two_pin_part("R2", "A", none)],
  }

  lines = [resistors, "group | gnd | R1.1", "group | a | R1.2", "group | A | R2.1"]
  expect groups(lines, before: before) == ["A: R2.1", "a: R1.2", "gnd: R1.1"]
  expect groups(lines + ["group | GND | R3.1"], before: before)[1] == "GND: R1.1 R3.1"
}

test "a pin is found however its awkward name is quoted" {
  (written, place) = each(
    (`"U.2".P1.0`, 0),
    ("U.2.P1.0", 0),
    (`"U.2.RESET#"`, 1),
    (`"U.2".A#2`, 3),
    (`"U.2"."A"#2`, 3),
    (`"U.2.A#2"`, 3),
    (`"U.2"."A#2"`, 4),
    (`"U.2".A#2#1`, 4),
    (`"U.2".B#1`, 5),
  )

  part = "part | U.2 | chip | 6 | 6 | two edges | P1.0 RESET# A A A#2 B#1"
  pins = sound([part, "group | X | {written}"]).parts[0].pins
  expect pins.map(pin => pin.group is not none) == List.filled_by(6, i => i == place)
}

test "every unknown part or pin is reported, and a pin's case matters" {
  expect mistakes([
    chip,
    "group | A | U1.gnd U1.GND#3 U1.GND#0 U2.1 U1",
    "group | B",
    "group | | U1.X",
    "group | C | ,",
  ])
    == [
      "2: U1 has no pin gnd.",
      "2: U1 has no pin GND#3.",
      "2: U1 has no pin GND#0.",
      "2: No part line gives U2.",
      "2: U1 isn't a pin. Give its part too, as in U1.VCC.",
      "3: Too few fields. A group line gives a name, and then one or more pins.",
      "4: Give it a name.",
      "4: U1 has no pin X.",
      "5: Give at least one pin.",
    ]
}

test "a pin in two groups is blamed on the later line, even if its part's line has a mistake" {
  lines = ["group | A | U1.GND#2", "group | B | U1.GND", "group | a | U1.GND#2"]
  clash = "2: U1.GND#2 can't be in both A, on line 1, and B."
  expect mistakes(lines + [chip]) == [clash]
  expect mistakes(lines + ["{chip.replace("two", "no")}"])
    == [clash, "4: Give a layout of one edge, two edges or four edges."]
  expect mistakes(lines + ["part | U1 | chip | 6 | 6 | two edges | 145"])
    == ["4: A part can have from 0 to 144 pins."]
}

data Wire { group: Digit, part: Digit, is_ground: Bool, number: Digit, is_capital: Bool }
type Digit = Int where 0 <= it <= 2

// Each part's pins are GND A GND A, and the number 0 stands for both of a name.
fn Wire.takes(self, ref: PinRef) -> Bool {
  ref.part == @part
    and (ref.pin % 2 == 0) == @is_ground
    and (@number == 0 or @number == ref.pin / 2 + 1)
}

test "pins connect just when the list puts them in one group, unless it puts one in two" (
  wires: List<Wire>,
) {
  lines = wires.map(wire => {
    pin = "{if wire.is_ground { "GND" } else { "A" }}{["", "#1", "#2"][wire.number]}"
    line = "group | n{wire.group} | u{wire.part}.{pin}"
    if wire.is_capital { line.upper_ascii() } else { line }
  })

  refs = List.filled_by(12, i => PinRef { part: i / 4, pin: i % 4 })
  text = (lines + ["part | U0 U1 U2 | chip | 6 | 6 | two edges | GND A GND A"]).join("\n")
  var blamed = List<Size>()
  for i, wire in wires {
    if refs.any(
      ref => wire.takes(ref) and wires.first_where(it => it.takes(ref))?.group != wire.group
    ) {
      blamed.push(i + 1)
    }
  }

  match read_list(text, bare) {
    :faulty(found) => expect Set.of(found.map(it => it.line)).map(line => line) == blamed
    :sound(listed) => {
      expect blamed.is_empty()
      for one in refs {
        for other in refs {
          group = one.group(listed.parts)
          expect (group is not none and group == other.group(listed.parts)) == wires.any(a => {
            a.takes(one) and wires.any(b => b.takes(other) and b.group == a.group)
          })
        }
      }
    }
  }
}
