// Writes a circuit as the list that's read back as the same circuit.
import ./groups { PinRef, groups_of }
import ./list_text { quoted, write_text, write_word }
import ./list_values { write_kind, write_layout }
import ./millimeters { exact }
import ./part { Part, Pin }
import ./pin_names { number_suffix, split_number }
import ./schematic { Schematic }
import ./typed_pins { write_names }

pub fn write_list(schematic: Schematic) -> Text {
  parts = schematic.parts
  group_lines = groups_of(parts).map(group => {
    "group | {write_text(group.name)} | {group.pins.map(ref => write_pin(ref, parts)).join(" ")}"
  })

  close_lines = schematic.close_pairs.map(pair => {
    names = "{write_word(parts[pair.first].name)} {write_word(parts[pair.second].name)}"
    "close | {names} | {exact(pair.max_gap)}"
  })

  (parts.map(part => part_line(part)) + group_lines + close_lines).map(line => "{line}\n").join("")
}

fn part_line(part: Part) -> Text {
  shape = "{exact(part.width)} | {exact(part.height)} | {write_layout(part.layout)}"
  line =
    "part | {write_word(part.name)} | {write_kind(part.kind)} | {shape} | {pin_list(part.pins)}"
  if part.description.is_empty() { line } else { "{line} | {write_text(part.description)}" }
}

// Pins that are only numbered are written as their count.
fn pin_list(pins: [Pin]) -> Text {
  if not pins.size.any_below(i => pins[i].name != "{i + 1}") { return "{pins.size}" }
  write_names(pins.map(pin => write_word(pin.name)))
}

fn write_pin(ref: PinRef, parts: [Part]) -> Text {
  part = parts[ref.part]
  name = part.pins[ref.pin].name
  owner = if part.name.has('.') { quoted(part.name) } else { write_word(part.name) }
  pin = if split_number(name) is none { write_word(name) } else { quoted(name) }
  "{owner}.{pin}{number_suffix(part.pins, ref.pin)}"
}
