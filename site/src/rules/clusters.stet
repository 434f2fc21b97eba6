// The parts that close pairs tie together, and that may be moved as one piece.
import ./design { ClosePair, Design }

// The unpinned parts that are linked to this one, directly or through other unpinned parts. It's
// among them, and they're in order.
pub fn cluster_of(design: Design, part: Size) -> List<Size> {
  claim result.has(part)
  claim every member in result { member == part or not design.parts[member].is_pinned }

  // No unpinned partner is left behind.
  claim every member in result {
    every pair in design.close_pairs { is_gathered(design, pair, member, result) }
  }

  // It has no part that isn't linked.
  claim every side: List<Size> {
    if is_cut_off_with(design, part, side) {
      every member in result { side.has(member) }
    }
  }

  var members: List<Size> = [part], done = 0
  while done < members.size {
    invariant 0 <= done <= members.size and members[0] == part
    invariant every member in members { member == part or not design.parts[member].is_pinned }
    invariant every member in members[..done] {
      every pair in design.close_pairs { is_gathered(design, pair, member, members) }
    }

    invariant every side: List<Size> {
      if is_cut_off_with(design, part, side) {
        every member in members { side.has(member) }
      }
    }

    spec known = members
    for at, pair in design.close_pairs {
      invariant members.size >= known.size and members[..known.size] == known
      invariant every member in members { member == part or not design.parts[member].is_pinned }
      invariant every seen in design.close_pairs[..at] {
        is_gathered(design, seen, members[done], members)
      }

      invariant every side: List<Size> {
        if is_cut_off_with(design, part, side) {
          every member in members { side.has(member) }
        }
      }

      partner = pair.partner_of(members[done]) else continue
      if not design.parts[partner].is_pinned and not members.has(partner) { members.push(partner) }
    }

    done += 1
  }

  members.sorted()
}

// The part is unpinned and on this side, and no pair of unpinned parts crosses to the other. So a
// part isn't linked to it just when some such side leaves that part out.
pub spec fn is_cut_off_with(design: Design, part: Size, side: [Size]) -> Bool {
  part < design.parts.size
    and side.has(part)
    and not design.parts[part].is_pinned
    and every pair in design.close_pairs {
      design.parts[pair.first].is_pinned
        or design.parts[pair.second].is_pinned
        or side.has(pair.first) == side.has(pair.second)
    }
}

// If the member is in the pair, its partner is pinned or is a member too.
spec fn is_gathered(design: Design, pair: ClosePair, member: Size, members: [Size]) -> Bool {
  (pair.first != member or design.parts[pair.second].is_pinned or members.has(pair.second))
    and (pair.second != member or design.parts[pair.first].is_pinned or members.has(pair.first))
}
