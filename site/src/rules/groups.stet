// The groups of pins that connect. They're read from the parts alone, and never from a pose.
import ./part { Part }
import ./pin_names { pin_label }

pub data PinRef { part: Size, pin: Size }

pub data Group { key name: Text, pins: List<PinRef> }

pub spec fn is_pin(ref: PinRef, parts: [Part]) -> Bool {
  ref.part < parts.size and ref.pin < parts[ref.part].pins.size
}

// Whether the engineer has put this pin in the group of that name.
pub spec fn is_member(ref: PinRef, name: Text, parts: [Part]) -> Bool {
  is_pin(ref, parts) and parts[ref.part].pins[ref.pin].group == name
}

pub spec fn has_no_repeats(pins: [PinRef]) -> Bool {
  every later in 0..pins.size {
    every earlier in 0..later { pins[earlier] != pins[later] }
  }
}

// Each name that a pin gives has one group, which lists each of its pins once and no others.
pub spec fn are_groups_of(groups: [Group], parts: [Part]) -> Bool {
  (every later in 0..groups.size {
    every earlier in 0..later { groups[earlier].name != groups[later].name }
  })
    and (every group in groups {
      group.pins.size > 0
        and has_no_repeats(group.pins)
        and every ref in group.pins { is_member(ref, group.name, parts) }
    })
    and every ref: PinRef {
      if is_pin(ref, parts) and parts[ref.part].pins[ref.pin].group is some(name) {
        any group in groups { group.name == name and group.pins.has(ref) }
      }
    }
}

// In order of name.
pub fn groups_of(parts: [Part]) -> List<Group> {
  claim are_groups_of(result, parts)

  var members = Map<Text, List<PinRef>>()
  refs = all_pins(parts)
  for at, ref in refs {
    invariant every name, pins in members {
      pins.size > 0
        and has_no_repeats(pins)
        and every pin in pins { is_member(pin, name, parts) and refs[..at].has(pin) }
    }

    invariant every pin in refs[..at] {
      if parts[pin.part].pins[pin.pin].group is some(name) {
        members.get(name) is some(pins) and pins.has(pin)
      }
    }

    if ref.group(parts) is some(name) { members.get_or_insert(name, []).push(ref) }
  }

  members.map((name, pins) => Group { name, pins }).sorted_by(group => group.name)
}

pub fn all_pins(parts: [Part]) -> List<PinRef> {
  claim every ref: PinRef { result.has(ref) == is_pin(ref, parts) }
  claim has_no_repeats(result)

  var refs = List<PinRef>()
  for part in 0..parts.size {
    for pin in 0..parts[part].pins.size {
      invariant every ref: PinRef {
        refs.has(ref)
          == (ref.part < part and is_pin(ref, parts) or ref.part == part and ref.pin < pin)
      }

      refs.push(PinRef { part, pin })
    }
  }

  refs
}

pub fn PinRef.group(self, parts: [Part]) -> Text? { parts[@part].pins[@pin].group }

// Such as "U1.VCC" or "U1.GND#2".
pub fn PinRef.label(self, parts: [Part]) -> Text {
  "{parts[@part].name}.{pin_label(parts[@part].pins, @pin)}"
}

spec fn is_regrouped(
  ref: PinRef,
  before: [Part],
  after: [Part],
  replaced: Text?,
  name: Str,
  members: [PinRef],
) -> Bool {
  (was, now) = (before[ref.part].pins[ref.pin].group, after[ref.part].pins[ref.pin].group)
  if members.has(ref) { now == name } else if was == replaced { now is none } else { now == was }
}

// Whether it's the same part with the same pins, whatever groups they're in.
pub spec fn is_same_but_for_groups(was: Part, now: Part) -> Bool {
  now == Part { ..was, pins: now.pins }
    and now.pins.size == was.pins.size
    and every i, pin in was.pins { now.pins[i].name == pin.name }
}

// Makes exactly `members` the group `name`, in place of any group that's `replaced`. A pin that was
// in another group leaves it.
pub fn regrouped(
  take parts: List<Part>,
  replaced: Text?,
  name: Str,
  members: [PinRef],
) -> List<Part> {
  claim result.size == (old parts).size
  claim every i, was in old parts { is_same_but_for_groups(was, result[i]) }
  claim every ref: PinRef {
    if is_pin(ref, old parts) {
      is_pin(ref, result) and is_regrouped(ref, old parts, result, replaced, name, members)
    }
  }

  refs = all_pins(parts)
  for at, ref in refs {
    invariant every done in refs[..at] {
      is_regrouped(done, old parts, parts, replaced, name, members)
    }

    invariant every left in refs[at..] {
      parts[left.part].pins[left.pin] == (old parts)[left.part].pins[left.pin]
    }

    edit pin = parts[ref.part].pins[ref.pin]
    if members.has(ref) { pin.group = "{name}" } else if pin.group == replaced { pin.group = none }
  }

  parts
}

// The group's pins are left unconnected.
pub fn without_group(take parts: List<Part>, name: Str) -> List<Part> {
  regrouped(parts, replaced: name, name: name, members: [])
}
