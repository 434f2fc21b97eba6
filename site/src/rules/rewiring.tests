import ./typed_pins { read_pins }

test "a connection counts as lost even if another of the part's pins is still in that group" {
  before = ["1", "2", "3"].map(name => Pin { name, group: "GND" })
  expect rewiring_between(before, read_pins("2 EN", before)) == Rewiring { lost: ["GND", "GND"] }
}

test "pins of one group can change places without a warning, since no pad changes" {
  before = ["1", "2"].map(name => Pin { name, group: "GND" })
  expect rewiring_between(before, read_pins("2 1", before)) == Rewiring {}
}
