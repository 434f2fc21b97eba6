import ./awkward { Awkward, Sketch, design_from, spelled }
import ./design { Design }
import ./examples
import ./fixtures { crossed_design }
import ./list_reader { read_list }
import ./schematic { schematic_of, with_schematic }

test "there's a line for each part, then each group, then each pair" {
  var design = crossed_design()
  design.keep_close(2, 0, 250)
  design.parts[0].name = "J.1"
  design.parts[0].description = `10k | 1%, "thin"`
  design.parts[1].name = "LED 1"
  design.parts[1].kind = :light
  design.parts[1].pins =
    [("A", "B"), ("A#2", "A"), ("A", "D+ | D-")].map(((name, group)) => Pin { name, group })
  design.parts[2].pins = [Pin { name: "3" }]
  expect write_list(schematic_of(design)).lines() == [
    `part | J.1 | connector | 4 | 2 | two edges | 2 | "10k | 1%, ""thin"""`,
    `part | "LED 1" | LED | 4 | 2 | two edges | A A#2 A`,
    `part | R2 | resistor | 4 | 2 | two edges | 3,`,
    `group | A | "J.1".1 "LED 1"."A#2"`,
    `group | B | "J.1".2 "LED 1".A#1`,
    `group | "D+ | D-" | "LED 1".A#2`,
    `close | J.1 R2 | 2.5`,
  ]
}

fn expect_no_change(design: Design) {
  before = schematic_of(design)
  match read_list(write_list(before), before) {
    :sound(listed) => expect with_schematic(design, listed) == design
    :faulty(mistakes) => expect mistakes == []
  }
}

test "applying the list as it was written changes nothing on the examples" {
  expect_no_change(each(examples.weather_badge(), examples.empty_board()))
}

test "applying the list as it was written changes nothing, whatever the names" (sketch: Sketch) {
  expect_no_change(design_from(sketch))
}

test "nor does it on a part with any text at all" (part: Part, other: Text) {
  var design = crossed_design()
  for name in [part.name, other] {
    if design.find(name) is none { design.add_part(Part { ..part, name }, design.poses[0]) }
  }

  design.keep_close(0, design.parts.size - 1, 0)
  expect_no_change(design)
}

test "nor with any two short names, as parts, pins and groups at once" {
  names = [""] + awkward.Glyph.all.map(it => "{it.text}") + ["A.", ".A", "A.A", "+2", "A#1", "#2"]
  for one in names {
    for other in names.filter(it => it != one) {
      var design = crossed_design()
      for (i, name) in [(0, one), (2, other)] {
        design.parts[i].name = name
        design.parts[i].description = name
        design.parts[i].pins =
          [(one, one), (one, other), (other, one)].map(((pin, group)) => Pin { name: pin, group })
      }

      design.parts[1].pins = [Pin { name: one, group: other }]
      design.keep_close(0, 2, 50_000)
      expect_no_change(design)
    }
  }
}

test "a list that's damaged anywhere has mistakes on its own lines, or gives a design that's kept" (
  sketch: Sketch,
  place: u16,
  typed: Awkward,
) {
  design = design_from(sketch)
  before = schematic_of(design)
  written = write_list(before)
  start = written.first_bytes(Int(place) % (written.size + 1))
  text = "{start}{spelled(typed)}{written[start.size..]}"
  match read_list(text, before) {
    :sound(listed) => expect_no_change(with_schematic(design, listed))
    :faulty(mistakes) =>
      expect not mistakes.is_empty() and mistakes.all(it => 1 <= it.line <= text.lines().size)
  }
}
