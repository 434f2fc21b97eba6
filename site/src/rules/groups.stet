// The groups of pins that connect. They're read from the parts alone, and never from a pose.
import ./part { Part }

pub data PinRef { part: Size, pin: Size }

pub data Group { key name: Text, pins: List<PinRef> }

// In order of name.
pub fn groups_of(parts: [Part]) -> List<Group> {
  var members = Map<Text, List<PinRef>>()
  for ref in all_pins(parts) {
    if ref.group(parts) is some(name) { members.get_or_insert(name, []).push(ref) }
  }

  members.map((name, pins) => Group { name, pins }).sorted_by(group => group.name)
}

pub fn all_pins(parts: [Part]) -> List<PinRef> {
  var refs = List<PinRef>()
  for part in 0..parts.size {
    for pin in 0..parts[part].pins.size { refs.push(PinRef { part, pin }) }
  }

  refs
}

pub fn PinRef.group(self, parts: [Part]) -> Text? { parts[@part].pins[@pin].group }

// Such as "U1.VCC".
pub fn PinRef.label(self, parts: [Part]) -> Text {
  "{parts[@part].name}.{parts[@part].pins[@pin].name}"
}

// Makes exactly `members` the group `name`, in place of the group that's `replaced`. A pin that was
// in another group leaves it.
pub fn regrouped(
  take parts: List<Part>,
  replaced: Str,
  name: Str,
  members: [PinRef],
) -> List<Part> {
  for ref in all_pins(parts) {
    edit pin = parts[ref.part].pins[ref.pin]
    if members.has(ref) { pin.group = "{name}" } else if pin.group == replaced { pin.group = none }
  }

  parts
}
