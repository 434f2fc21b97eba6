// What retyping a part's pins would do to its connections, for the form to warn of.
import ./part { Pin }

// The group of each connection that would end up on another pad, and of each that would go.
pub data Rewiring { moved: List<Text> = [], lost: List<Text> = [] }

pub fn rewiring_between(before: [Pin], after: [Pin]) -> Rewiring {
  // No pad leaves a group or joins one unless that group is named.
  claim every pad, pin in before {
    if pin.group is some(group) and after.get(pad)?.group != group {
      result.moved.has(group) or result.lost.has(group)
    }
  }

  claim every pad, pin in after {
    if pin.group is some(group) and before.get(pad)?.group != group { result.moved.has(group) }
  }

  claim if before.map(pin => pin.group) == after.map(pin => pin.group) { result == Rewiring {} }

  moved = groups_only_in(after, before)
  var lost = groups_only_in(before, after)
  for group in moved {
    if lost.find(group) is some(at) { _ = lost.remove(at) }
  }

  Rewiring { moved, lost }
}

// The group of each of the pins, unless the same pad is in it among the `others` too.
fn groups_only_in(pins: [Pin], others: [Pin]) -> List<Text> {
  var found = List<Text>()
  for pad, pin in pins {
    if pin.group is some(group) and others.get(pad)?.group != group { found.push(group) }
  }

  found
}
