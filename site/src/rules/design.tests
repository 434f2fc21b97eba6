import ./fixtures { crossed_design, two_pin_part }

test "removing a part drops its pairs, and keeps the others' pairs and poses" {
  var design = crossed_design()
  design.keep_close(0, 1, 100)
  design.keep_close(2, 1, 200)
  design.keep_close(1, 2, 300)
  design.remove_part(0)
  expect design.close_pairs == [ClosePair { first: 0, second: 1, max_gap: 300 }]
  expect design.poses == crossed_design().poses[1..]
}

test "removing a part renumbers only those after it" {
  for (removed, first, second) in [(1, 0, 2), (2, 0, 1)] {
    var design = crossed_design()
    design.keep_close(first, second, 100)
    design.remove_part(removed)
    expect design.close_pairs == [ClosePair { first: 0, second: 1, max_gap: 100 }]
  }
}

test "a saved design is read back, unless its lists disagree" {
  saved = json.encode(crossed_design())
  expect json.try_decode<Design>(saved) == crossed_design()
  expect json.try_decode<Design>(saved.replace(`"R2"`, `"R1"`)) is none
  expect json.try_decode<Design>(saved.replace(`"poses":[`, `"poses":[{"x":1,"y":1},`)) is none
}

test "a part that's added at one pose has it in the kept arrangements too" {
  var design = crossed_design()
  design.kept.push(Arrangement { name: "Try 1", poses: design.poses })
  pose = Pose { x: 2000, y: 2000 }
  design.add_part(two_pin_part("R3", none, none), pose)
  expect design.places_of(3) == Places { on_board: pose, kept: [pose] }
}
