// Designs for generated tests, whose names are made of the characters that the list could misread.
import ./design { Design, Places }
import ./examples
import ./geometry { Length }
import ./part { Kind, Part, PartSize, Pin, PinLayout }
import ./pose { Pose }
import ./ranking { keep_arrangement }

pub table Glyph | text: Str {
  capital       | "A"
  small         | "a"
  digit         | "2"
  numbered      | "A#2"
  hash          | "#"
  dot           | "."
  space         | " "
  quote         | "\""
  bar           | "|"
  comma         | ","
  tab           | "\t"
  line_feed     | "\n"
  line_return   | "\r"
  escape        | "\\n"
  hard_space    | "\u{a0}"
  accented      | "É"
  long          | "thirteen-long"
}

pub type Awkward = List<Glyph> where it.size <= 4

pub fn spelled(name: Awkward) -> Text { name.map(glyph => glyph.text).join("") }

pub data PartSketch {
  name: Awkward,
  description: Awkward,
  kind: Kind,
  width: PartSize,
  height: PartSize,
  layout: PinLayout,
  pins: PinSketches,
  is_pinned: Bool,
  pose: Pose,
  kept_pose: Pose,
}

pub type PinSketches = List<(Awkward, Awkward?)> where it.size <= 5

pub data Sketch { parts: List<PartSketch>, pairs: List<(u8, u8, Length)> } where parts.size <= 8

// It's any design that a file could hold, with one kept arrangement.
pub fn design_from(sketch: Sketch) -> Design {
  var design = examples.empty_board()
  keep_arrangement(edit design)
  for it in sketch.parts {
    if design.find(spelled(it.name)) is not none { continue }
    pins = it.pins.map(((name, group)) => {
      Pin { name: spelled(name), group: group.map(glyphs => spelled(glyphs)) }
    })

    part = Part {
      name: spelled(it.name),
      description: spelled(it.description),
      kind: it.kind,
      width: it.width,
      height: it.height,
      layout: it.layout,
      pins,
      is_pinned: it.is_pinned,
    }

    design.add_part_at(part, Places { on_board: it.pose, kept: [it.kept_pose] })
  }

  count = design.parts.size
  for (one, other, gap) in sketch.pairs {
    if count > 1 and Int(one) % count != Int(other) % count {
      design.keep_close(Int(one) % count, Int(other) % count, gap)
    }
  }

  design
}
