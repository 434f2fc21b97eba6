import ./fixtures { crossed_design, two_pin_part }

fn listing(parts: [Part]) -> List<Text> {
  groups_of(parts).map(group => "{group.name}: {group.pins.map(ref => ref.label(parts)).join(" ")}")
}

test "groups are in order of name, and may have one pin, or two of the same part" {
  parts = [
    two_pin_part("R1", "Z", "Z"), two_pin_part("R2", none, "A"), two_pin_part("R3", "Z", "a"),
  ]
  expect listing(parts) == ["A: R2.2", "Z: R1.1 R1.2 R3.1", "a: R3.2"]
  expect listing([]) == []
}

test "a group that's changed lets go of its old pins, and leaves other groups the rest of theirs" {
  members = [PinRef { part: 0, pin: 0 }, PinRef { part: 2, pin: 0 }]
  parts = regrouped(crossed_design().parts, "A", "C", members)
  expect listing(parts) == ["B: J1.2 R1.1", "C: J1.1 R2.1"]
}

test "a group that's disconnected lets go of all its pins, and leaves the others alone" {
  expect listing(without_group(crossed_design().parts, "B")) == ["A: J1.1 R1.2"]
}
