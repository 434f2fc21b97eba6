import ./examples
import ./fixtures { crossed_design }
import ./ranking { keep_arrangement }

test "a design that the page saved is read back as it was" {
  var design = examples.weather_badge()
  for _ in 0..2 { keep_arrangement(edit design) }
  expect read_design(json.encode(design)) == design
}

test "a repeated name gets one that no other arrangement has, even a later one" {
  var design = crossed_design()
  for name in ["A", "A", "A copy 1", "A"] {
    design.kept.push(Arrangement { name, poses: design.poses })
  }

  kept = read_design(json.encode(design))?.kept else panic("it can be read")
  expect kept.map(it => it.name) == ["A", "A copy 2", "A copy 1", "A copy 3"]
}

test "each close pair keeps its place in the list, and its tightest limit" {
  pairs = [(1, 2, 300), (0, 1, 500), (1, 2, 100), (0, 2, 700), (1, 2, 200)].map(
    ((first, second, max_gap)) => ClosePair { first, second, max_gap }
  )
  expect tightest_of(pairs) == [pairs[2], pairs[1], pairs[3]]
}
