// Turns what's typed about a part into its pins, and finds a new part a name.
import unicode
import ./part { Pin, max_pins }
import ./pin_names { find_pin, number_of }

pub data Mistake { message: Text }

// As a field counts them, in UTF-16.
pub const longest_part_name = 12

// Reads a count such as "8", or names such as "VCC GND OUT". While there are as many as `before`, a
// pin whose name is unchanged at its place is left alone, and the rest are matched among
// themselves.
pub fn read_pins(typed: Str, before: [Pin]) -> List<Pin> fails Mistake {
  claim if succeeds and result.size == before.size {
    every i, pin in result {
      if pin.name == before[i].name { pin == before[i] }
    }
  }

  // A file can give pins names that wouldn't be read back, such as "V IN".
  if typed == write_pins(before) { return before }

  spaced = typed.replace(",", " ")
  after = counted_or_named(typed, spaced.words().list().map(word => "{word}"))
  if after.size != before.size { return matched(before, after) }

  retyped = List.filled_by(after.size, i => i).filter(i => after[i].name != before[i].name)
  others = matched(retyped.map(i => before[i]), retyped.map(i => after[i]))
  List.filled_by(after.size, i => {
    at = retyped.find(i) else return before[i]
    Pin { ..after[i], group: others[at].group }
  })
}

// A pin keeps its group by its name, the second GND taking the second GND's, or else by its place.
fn matched(before: [Pin], after: [Pin]) -> List<Pin> {
  List.filled_by(after.size, i => {
    if counterpart(after, i, before) is some(same) { return before[same] }
    is_renamed = after.size == before.size and counterpart(before, i, after) is none
    Pin { ..after[i], group: if is_renamed { before[i].group } else { none } }
  })
}

fn counterpart(pins: [Pin], pin: Size, others: [Pin]) -> Size? {
  find_pin(others, pins[pin].name, number_of(pins, pin))
}

// As many pins as were typed, if that's a number, and otherwise one for each of the names in it.
pub fn counted_or_named(typed: Str, names: [Text]) -> List<Pin> fails Mistake {
  count = typed.trim().to_int()
  if not 0 <= (count else names.size) <= max_pins {
    fail Mistake { message: "A part can have from 0 to {max_pins} pins." }
  }

  if count is some(wanted) { return List.filled_by(wanted, i => Pin { name: "{i + 1}" }) }
  names.map(name => Pin { name })
}

// The group of each connection that would end up on another pad, and of each that would go.
pub data Rewiring { moved: List<Text> = [], lost: List<Text> = [] }

pub fn rewiring_between(before: [Pin], after: [Pin]) -> Rewiring {
  // No pad leaves a group or joins one unless that group is named.
  claim every pad, pin in before {
    if pin.group is some(group) and after.get(pad)?.group != group {
      result.moved.has(group) or result.lost.has(group)
    }
  }

  claim every pad, pin in after {
    if pin.group is some(group) and before.get(pad)?.group != group { result.moved.has(group) }
  }

  claim if before.map(pin => pin.group) == after.map(pin => pin.group) { result == Rewiring {} }

  moved = groups_only_in(after, before)
  var lost = groups_only_in(before, after)
  for group in moved {
    if lost.find(group) is some(at) { _ = lost.remove(at) }
  }

  Rewiring { moved, lost }
}

// The group of each of the pins, unless the same pad is in it among the `others` too.
fn groups_only_in(pins: [Pin], others: [Pin]) -> List<Text> {
  var found = List<Text>()
  for pad, pin in pins {
    if pin.group is some(group) and others.get(pad)?.group != group { found.push(group) }
  }

  found
}

// The reverse of `read_pins`. A comma stops a lone name such as "3" from being read as a count.
pub fn write_pins(pins: [Pin]) -> Text {
  names = pins.map(pin => pin.name).join(" ")
  if names.to_int() is none { names } else { "{names}," }
}

// Returns the name without spaces round it, unless it's blank or one of those that are `taken`.
pub fn read_name(typed: Str, taken: [Text]) -> Text fails Mistake {
  name = unicode.trim(typed)
  if name.is_empty() { fail Mistake { message: "Give it a name." } }
  if taken.any(other => unicode.lower(other) == unicode.lower(name)) {
    fail Mistake { message: "The name {name} is taken." }
  }

  name
}

pub fn unused_name(prefix: Str, taken: [Text]) -> Text {
  claim not taken.has(result)

  var number = 1
  while taken.any(name => name.equals_no_case_ascii("{prefix}{number}")) { number += 1 }
  "{prefix}{number}"
}
