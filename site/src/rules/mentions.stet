// Turns the pins that a list's group lines mention into connections.
import ./groups { PinRef }
import ./part { Part, Pin }

pub data Mention { line: Size, group: Text, pin: PinRef }

// A pin is put in a second group.
pub data Clash { earlier: Mention, later: Mention }

pub fn clashes_in(mentions: [Mention]) -> List<Clash> {
  firsts = first_for_each_pin(mentions)
  mentions.filter_map(later => {
    earlier = try firsts.get(later.pin)
    if earlier.group == later.group { none } else { Clash { earlier, later } }
  })
}

// Each pin is in the group that first mentions it, or in none.
pub fn connected(parts: [Part], mentions: [Mention]) -> List<Part> {
  firsts = first_for_each_pin(mentions)
  List.filled_by(parts.size, part => Part {
    ..parts[part],
    pins: List.filled_by(parts[part].pins.size, pin => Pin {
      name: parts[part].pins[pin].name,
      group: firsts.get(PinRef { part, pin })?.group,
    }),
  })
}

fn first_for_each_pin(mentions: [Mention]) -> Map<PinRef, Mention> {
  var firsts = Map<PinRef, Mention>()
  for mention in mentions {
    if not firsts.has(mention.pin) { firsts[mention.pin] = mention }
  }

  firsts
}
