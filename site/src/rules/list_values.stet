// Reads the list's values by the forms' rules. What a file gave a part earlier is let through, even
// if no form would take it.
import unicode
import ./geometry { Length }
import ./limits { Limits, lengths, part_sizes }
import ./list_text { is_one_word, quoted, read_text, read_words }
import ./millimeters { Millimeters }
import ./mistake { Mistake }
import ./names { Names, read_name }
import ./part { Kind, Part, PartSize, Pin, PinLayout, longest_part_name }
import ./typed_pins { counted_or_named }

pub fn read_listed_name(typed: Str, known: Names) -> Text fails Mistake {
  if known.spellings.has(typed) { return typed }
  on_one_line(read_name(typed, []), "name")
}

pub fn check_part_name(name: Str, known: Names) fails Mistake {
  if name.utf16_size() > longest_part_name and not known.spellings.has(name) {
    fail Mistake { message: "The name {name} is longer than {longest_part_name} characters." }
  }
}

pub fn read_description(field: Str, was: read Part?) -> Text fails Mistake {
  text = read_text(field)
  if text == was?.description { text } else { on_one_line(text.trim(), "description") }
}

fn on_one_line(text: Str, what: Str) -> Text fails Mistake {
  if text.has('\n') or text.has('\r') {
    fail Mistake { message: "A {what} can't have a line break." }
  }

  text
}

pub fn read_kind(field: Str) -> Kind fails Mistake {
  text = read_text(field)
  Kind.all.first_where(kind => unicode.equals_no_case(kind.label, text)) else fail Mistake {
    message: "Give one of these kinds: {Kind.all.map(kind => write_kind(kind)).join(", ")}.",
  }
}

pub fn write_kind(kind: Kind) -> Text {
  if kind == :light { kind.label } else { kind.label.lower_ascii() }
}

pub fn read_layout(field: Str) -> PinLayout fails Mistake {
  text = read_text(field)
  PinLayout.all.first_where(layout => unicode.equals_no_case(write_layout(layout), text))
    else fail Mistake { message: "Give a layout of one edge, two edges or four edges." }
}

pub fn write_layout(layout: PinLayout) -> Text { layout.name.replace("_", " ") }

pub fn read_size(field: Str, what: Str) -> PartSize fails Mistake {
  read_length(field, what, part_sizes)
}

pub fn read_gap(field: Str) -> Length fails Mistake { read_length(field, "gap", lengths) }

fn read_length(field: Str, what: Str, limits: Limits) -> Int fails Mistake {
  if Millimeters.read(read_text(field)) is some(typed) and limits.allows(typed.units) {
    return typed.units
  }

  fail Mistake { message: "Give a {what} {limits.in_words()}, as a number such as 2.54." }
}

pub fn read_listed_pins(field: Str, was: read Part?) -> List<Pin> fails Mistake {
  names = read_words(field).map(word => word.text)
  for name in names {
    if is_one_word(name) or (was is some(part) and part.pins.any(pin => pin.name == name)) {
      continue
    }

    fail Mistake {
      message: "A pin's name is one word with no commas, so it can't be {quoted(name)}.",
    }
  }

  counted_or_named(field, names)
}
