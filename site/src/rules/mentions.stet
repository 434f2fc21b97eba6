// Turns the pins that a list's group lines mention into connections.
import ./groups { PinRef, is_member, is_pin, is_same_but_for_groups }
import ./part { Part, Pin }

pub data Mention { line: Size, group: Text, pin: PinRef }

// A pin is put in a second group.
pub data Clash { earlier: Mention, later: Mention }

spec fn gives_each_pin_one_group(mentions: [Mention]) -> Bool {
  every one in mentions {
    every other in mentions { one.pin != other.pin or one.group == other.group }
  }
}

pub fn clashes_in(mentions: [Mention]) -> List<Clash> {
  claim result.is_empty() == gives_each_pin_one_group(mentions)

  firsts = first_for_each_pin(mentions)
  mentions.filter_map(later => {
    earlier = try firsts.get(later.pin)
    if earlier.group == later.group { none } else { Clash { earlier, later } }
  })
}

// Each pin is in the group that first mentions it, or in none.
pub fn connected(parts: [Part], mentions: [Mention]) -> List<Part> {
  claim result.size == parts.size
    and every i, part in parts { is_same_but_for_groups(part, result[i]) }

  claim if gives_each_pin_one_group(mentions) {
    every ref: PinRef {
      every name: Text {
        is_member(ref, name, result)
          == (is_pin(ref, parts) and any it in mentions { it.pin == ref and it.group == name })
      }
    }
  }

  firsts = first_for_each_pin(mentions)
  List.filled_by(parts.size, part => Part {
    ..parts[part],
    pins: List.filled_by(parts[part].pins.size, pin => Pin {
      name: parts[part].pins[pin].name,
      group: firsts.get(PinRef { part, pin })?.group,
    }),
  })
}

fn first_for_each_pin(mentions: [Mention]) -> Map<PinRef, Mention> {
  claim every pin, first in result { first.pin == pin and mentions.has(first) }
  claim every mention in mentions { result.has(mention.pin) }

  var firsts = Map<PinRef, Mention>()
  for mention in mentions {
    if not firsts.has(mention.pin) { firsts[mention.pin] = mention }
  }

  firsts
}
