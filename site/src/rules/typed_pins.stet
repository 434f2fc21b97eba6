// Reads and writes a part's pins as they're typed. A pin that's retyped keeps its group.
import ./mistake { Mistake }
import ./part { Pin, max_pins }
import ./pin_names { find_pin, number_of }

// Reads a count such as "8", or names such as "VCC GND OUT". While there are as many as `before`, a
// pin whose name is unchanged at its place is left alone, and the rest are matched among
// themselves.
pub fn read_pins(typed: Str, before: [Pin]) -> List<Pin> fails Mistake {
  claim if succeeds and result.size == before.size {
    every i, pin in result {
      if pin.name == before[i].name { pin == before[i] }
    }
  }

  // A file can give pins names that wouldn't be read back, such as "V IN".
  if typed == write_pins(before) { return before }

  spaced = typed.replace(",", " ")
  after = counted_or_named(typed, spaced.words().list().map(word => "{word}"))
  if after.size != before.size { return matched(before, after) }

  retyped = List.filled_by(after.size, i => i).filter(i => after[i].name != before[i].name)
  others = matched(retyped.map(i => before[i]), retyped.map(i => after[i]))
  List.filled_by(after.size, i => {
    at = retyped.find(i) else return before[i]
    Pin { ..after[i], group: others[at].group }
  })
}

// A pin keeps its group by its name, the second GND taking the second GND's, or else by its place.
fn matched(before: [Pin], after: [Pin]) -> List<Pin> {
  List.filled_by(after.size, i => {
    if counterpart(after, i, before) is some(same) { return before[same] }
    is_renamed = after.size == before.size and counterpart(before, i, after) is none
    Pin { ..after[i], group: if is_renamed { before[i].group } else { none } }
  })
}

fn counterpart(pins: [Pin], pin: Size, others: [Pin]) -> Size? {
  find_pin(others, pins[pin].name, number_of(pins, pin))
}

// As many pins as were typed, if that's a number, and otherwise one for each of the names in it.
pub fn counted_or_named(typed: Str, names: [Text]) -> List<Pin> fails Mistake {
  count = typed.trim().to_int()
  if not 0 <= (count else names.size) <= max_pins {
    fail Mistake { message: "A part can have from 0 to {max_pins} pins." }
  }

  if count is some(wanted) { return List.filled_by(wanted, i => Pin { name: "{i + 1}" }) }
  names.map(name => Pin { name })
}

// The reverse of `read_pins`.
pub fn write_pins(pins: [Pin]) -> Text { write_names(pins.map(pin => pin.name)) }

// A comma stops a lone name such as "3" from being read as a count.
pub fn write_names(names: [Text]) -> Text {
  text = names.join(" ")
  if text.to_int() is none { text } else { "{text}," }
}
