import ./awkward { Sketch, design_from }
import ./fixtures { crossed_design }
import ./list_reader { read_list }
import ./list_writer { write_list }
import ./schematic { schematic_of, with_schematic }

// The list has J1, R1 and R2, then A (J1.1 R1.2) and B (J1.2 R1.1 R2.1), then two pairs.
fn after_edits(edits: [(Str, Str)]) -> List<Text> {
  var design = crossed_design()
  design.keep_close(0, 1, 100)
  design.keep_close(1, 2, 200)
  before = schematic_of(design)
  var text = write_list(before)
  for (from, to) in edits { text = text.replace(from, to) }
  :sound(listed) = read_list(text, before) else panic("it has a mistake")
  changes_between(before, listed).map(change => change.sentence)
}

test "a mistyped name shows as a part that's removed, before anything else" {
  expect after_edits([("R2", "RZ")]) == [
    "Removes 1 part: R2", "Removes 1 pair", "Changes 1 group: B", "Adds 1 part: RZ", "Adds 1 pair",
  ]
}

test "a change of size, spelling or order of pins is the part's alone" {
  edit_made = each(("R1 | resistor | 4", "R1 | resistor | 5"), ("R1", "r1"))
  expect after_edits([edit_made]) == ["Changes 1 part: {edit_made.1[..2]}"]
  expect after_edits([("2\npart | R2", "2 1\npart | R2")]) == ["Changes 1 part: R1"]
}

test "a change of connections is the group's alone" {
  expect after_edits([("R2.1", "R2.2")]) == ["Changes 1 group: B"]
  expect after_edits([("| A |", "| a |")]) == ["Changes 1 group: a"]
  expect after_edits([("| A |", "| C |")]) == ["Removes 1 group: A", "Adds 1 group: C"]
}

test "a pair changes with its gap, and not with the way round that it's given" {
  expect after_edits([("R1 R2 | 2", "R2 R1 | 2")]) == []
  expect after_edits([("R1 R2 | 2", "R2 R1 | 3")]) == ["Changes 1 pair"]
}

type LineEdit = drop(u8) | lift(u8) | shout(u8)

test "the page says that nothing changes just when applying would change nothing" (
  sketch: Sketch,
  edits: List<LineEdit>,
) {
  design = design_from(sketch)
  before = schematic_of(design)
  var lines = write_list(before).lines().map(line => "{line}")
  for line_edit in edits[..min(2, edits.size)] {
    if lines.is_empty() { break }
    (:drop(number) | :lift(number) | :shout(number)) = line_edit
    line = lines.remove(Int(number) % lines.size)
    if line_edit is :lift(_) { lines.insert(0, line) }
    if line_edit is :shout(_) { lines.push(line.upper_ascii()) }
  }

  :sound(listed) = read_list(lines.join("\n"), before) else return
  expect changes_between(before, listed).is_empty() == (with_schematic(design, listed) == design)
}

test "parts or pairs in a new order are only that" {
  var design = crossed_design()
  design.keep_close(0, 1, 100)
  design.keep_close(1, 2, 200)
  before = schematic_of(design)
  :sound(listed) = read_list(write_list(before).lines().reversed().join("\n"), before)
    else panic("it has a mistake")
  expect changes_between(before, listed).map(change => change.sentence)
    == ["Changes the order of the parts", "Changes the order of the pairs"]
}
