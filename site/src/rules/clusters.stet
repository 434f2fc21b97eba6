// The parts that close pairs tie together, and that may be moved as one piece.
import ./design { Design }

// The unpinned parts that are linked to this one, directly or through other unpinned parts. It's
// among them, and they're in order.
pub fn cluster_of(design: Design, part: Size) -> List<Size> {
  var members: List<Size> = [part], done = 0
  while done < members.size {
    for pair in design.close_pairs {
      partner = pair.partner_of(members[done]) else continue
      if not design.parts[partner].is_pinned and not members.has(partner) { members.push(partner) }
    }

    done += 1
  }

  members.sorted()
}
