fn groups_after(typed: Str) -> Text {
  before = [Pin { name: "IN", group: "A" }, Pin { name: "OUT", group: "B" }]
  read_pins(typed, before).map(pin => "{pin.name}={pin.group else ""}").join(" ")
}

test "pins keep their groups when they're reordered, renamed or added to" {
  expect groups_after("OUT, IN") == "OUT=B IN=A"
  expect groups_after("VIN OUT") == "VIN=A OUT=B"
  expect groups_after("EN IN OUT") == "EN= IN=A OUT=B"
  expect groups_after("OUT EN") == "OUT=B EN="
  expect groups_after("3") == "1= 2= 3="
  expect groups_after("") == ""
}

test "a pin that takes another's name isn't connected to it by that" {
  expect groups_after("IN IN") == "IN=A IN=B"
  expect groups_after("IN OUT IN") == "IN=A OUT=B IN="
}

fn grounds_after(typed: Str) -> Text {
  before = [("GND", "A"), ("OUT", "B"), ("GND", "C")].map(((name, group)) => Pin { name, group })
  read_pins(typed, before).map(pin => "{pin.name}={pin.group else ""}").join(" ")
}

test "pins that share a name keep their groups in order" {
  expect grounds_after("OUT GND GND GND") == "OUT=B GND=A GND=C GND="
  expect grounds_after("GND OUT") == "GND=A OUT=B"
  expect grounds_after("GND OUT AGND") == "GND=A OUT=B AGND=C"
  expect grounds_after("AGND OUT GND") == "AGND=A OUT=B GND=C"
}

test "pins that a file named, and the form couldn't have, stay connected if they aren't retyped" {
  pins: List<Pin> = [
    Pin { name: "GND", group: "A" },
    Pin { name: each("V IN", "GND", ""), group: "B" },
  ]
  expect read_pins(write_pins(pins), pins) == pins
}

expect read_pins(each("145", "-1"), []) fails Mistake { .. }
expect read_pins(write_pins([Pin { name: "3" }]), []) == [Pin { name: "3" }]

type PinName = io | gnd | led
type PinNames = List<PinName> where it.size <= 6

// For each new pin, the place of the old one that it stands for.
fn plain_origins(was: [PinName], now: [PinName]) -> List<Size?> {
  var origins: List<Size?> = List.filled(now.size, none)
  for i in 0..now.size {
    if was.size == now.size and was[i] == now[i] { origins[i] = i }
  }

  for i in 0..now.size {
    for from in 0..was.size {
      if origins[i] is none and was[from] == now[i] and not origins.has(from) { origins[i] = from }
    }
  }

  for i in 0..now.size {
    if was.size == now.size and origins[i] is none and not origins.has(i) { origins[i] = i }
  }

  origins
}

fn expect_plain_matching(was: [PinName], now: [PinName]) {
  before = List.filled_by(was.size, i => Pin { name: was[i].name, group: "{i}" })
  after = read_pins(now.map(it => it.name).join(" "), before)
  expect after.map(pin => pin.name).join(" ") == now.map(it => it.name).join(" ")
  expect after.map(pin => pin.group) == plain_origins(was, now).map(it => it.map(from => "{from}"))
}

test "pins are matched as a plain model matches them" (was: PinNames, now: PinNames) {
  expect_plain_matching(was, now)
}

test "so are any four pins that are retyped as four" {
  fours = List.filled_by(81, n => [1, 3, 9, 27].map(unit => PinName.all[n / unit % 3]))
  for was in fours {
    for now in fours { expect_plain_matching(was, now) }
  }
}
