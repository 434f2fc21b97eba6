import ./fixtures { crossed_design, two_pin_part }

test "effort is the length, and more for each crossing and via" {
  var design = crossed_design()
  circuit = Circuit(design.parts)
  expect Effort(circuit.threads(design.poses)) == Effort { length: 3000, crossings: 1, vias: 0 }
  expect Effort(circuit.threads(design.poses)).total() == 3500
  design.place(1, design.poses[1].flipped())
  expect Effort(circuit.threads(design.poses)) == Effort { length: 2800, crossings: 0, vias: 2 }
  expect Effort(circuit.threads(design.poses)).total() == 3400
}

test "threads on opposite sides don't cross, but one with a via may cross either" {
  circuit = Circuit(["A", "A", "B", "B"].map(group => two_pin_part("R", "{group}", none)))
  var poses = [(500, 500), (900, 900), (500, 900), (900, 500)].map(((x, y)) => Pose { x, y })
  poses[0].side = :bottom
  expect Effort(circuit.threads(poses)).crossings == 1
  poses[1].side = :bottom
  expect Effort(circuit.threads(poses)).crossings == 0
}
