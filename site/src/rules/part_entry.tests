fn groups_after(typed: Str) -> Text {
  before = [Pin { name: "IN", group: "A" }, Pin { name: "OUT", group: "B" }]
  read_pins(typed, before).map(pin => "{pin.name}={pin.group else ""}").join(" ")
}

test "pins keep their groups when they're reordered, renamed or added to" {
  expect groups_after("OUT, IN") == "OUT=B IN=A"
  expect groups_after("VIN OUT") == "VIN=A OUT=B"
  expect groups_after("EN IN OUT") == "EN= IN=A OUT=B"
  expect groups_after("OUT EN") == "OUT=B EN="
  expect groups_after("3") == "1= 2= 3="
  expect groups_after("") == ""
}

test "a pin that takes another's name isn't connected to it by that" {
  expect groups_after("IN IN") == "IN=A IN=B"
  expect groups_after("IN OUT IN") == "IN=A OUT=B IN="
}

fn grounds_after(typed: Str) -> Text {
  before = [("GND", "A"), ("OUT", "B"), ("GND", "C")].map(((name, group)) => Pin { name, group })
  read_pins(typed, before).map(pin => "{pin.name}={pin.group else ""}").join(" ")
}

test "pins that share a name keep their groups in order" {
  expect grounds_after("OUT GND GND GND") == "OUT=B GND=A GND=C GND="
  expect grounds_after("GND OUT") == "GND=A OUT=B"
  expect grounds_after("GND OUT AGND") == "GND=A OUT=B AGND=C"
  expect grounds_after("AGND OUT GND") == "AGND= OUT=B GND=A"
}

test "pins that a file named, and the form couldn't have, stay connected if they aren't retyped" {
  pins: List<Pin> = [
    Pin { name: "GND", group: "A" },
    Pin { name: each("V IN", "GND", ""), group: "B" },
  ]
  expect read_pins(write_pins(pins), pins) == pins
}

expect read_pins(each("145", "-1"), []) fails Mistake { .. }
expect read_pins(write_pins([Pin { name: "3" }]), []) == [Pin { name: "3" }]
expect read_name(" r1 ", ["R1"]) fails Mistake { message: "The name r1 is taken." }
expect unused_name("R", ["r1", "R3"]) == "R2"

test "a connection counts as lost even if another of the part's pins is still in that group" {
  before = ["1", "2", "3"].map(name => Pin { name, group: "GND" })
  expect lost_connections(before, read_pins("2 EN", before)) == ["GND", "GND"]
}
