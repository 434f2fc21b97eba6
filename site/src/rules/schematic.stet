// A circuit apart from its board: what a list says, and how a design takes it up.
import unicode
import ./design { Arrangement, ClosePair, Design }
import ./groups { groups_of }
import ./landing { add_new_part }
import ./names { Names }
import ./part { Part }
import ./pose { Pose }

pub data Schematic { parts: List<Part>, close_pairs: List<ClosePair> }

pub fn schematic_of(design: Design) -> Schematic {
  Schematic { parts: design.parts, close_pairs: design.close_pairs }
}

pub fn Schematic.part_names(self) -> Names { Names(@parts.map(part => part.name)) }

pub fn Schematic.group_names(self) -> Names { Names(groups_of(@parts).map(group => group.name)) }

// For each part, its place among those that there were before, or none if it's new.
pub fn Schematic.origins_in(self, before: Schematic) -> List<Size?> {
  names = before.part_names()
  @parts.map(part => names.find(part.name))
}

// It's exactly the name of the part at `was`, or else that's the only part that it matches in any
// case.
spec fn is_name_of(name: Text, was: Size, parts: [Part]) -> Bool {
  parts[was].name == name or every i, part in parts {
    (unicode.lower(part.name) == unicode.lower(name)) == (i == was)
  }
}

// The design with this circuit in place of its own. No two of the parts may have one name.
pub fn with_schematic(take design: Design, listed: Schematic) -> Design {
  spec before = old design
  claim result.parts.size == listed.parts.size and every i, part in listed.parts {
    result.parts[i] == Part { ..part, is_pinned: result.parts[i].is_pinned }
  }

  claim result.close_pairs == listed.close_pairs and result.board == before.board
  claim result.kept.map(it => it.name) == before.kept.map(it => it.name)

  // No part that stays is moved, pinned or unpinned, on the board or in any arrangement.
  claim every i, part in result.parts {
    every was in 0..before.parts.size {
      if is_name_of(part.name, was, before.parts) {
        result.poses[i] == before.poses[was]
          and part.is_pinned == before.parts[was].is_pinned
          and every k, kept in before.kept { result.kept[k].poses[i] == kept.poses[was] }
      }
    }
  }

  claim if listed.parts == before.parts and listed.close_pairs == before.close_pairs {
    result == before
  }

  origins = listed.origins_in(schematic_of(design))
  parts = List.filled_by(origins.size, i => {
    Part { ..listed.parts[i], is_pinned: origins[i] is some(was) and design.parts[was].is_pinned }
  })

  landed = with_new_parts_last(design, parts, origins)
  poses = in_listed_order(origins, design.poses, landed.poses)
  kept = List.filled_by(design.kept.size, k => Arrangement {
    name: design.kept[k].name,
    poses: in_listed_order(origins, design.kept[k].poses, landed.kept[k].poses),
  })

  // allow(slow-guard): This runs once for each edit.
  Design { board: design.board, parts, poses, close_pairs: listed.close_pairs, kept }
}

// A new part keeps clear of all those that stay, at their new sizes, and of the new ones before it.
fn with_new_parts_last(design: Design, parts: [Part], origins: [Size?]) -> Design {
  kept = design.kept.map(it => Arrangement { name: it.name, poses: [] })
  var so_far = Design { board: design.board, kept }
  for i, origin in origins {
    was = origin else continue
    so_far.add_part(parts[i], design.poses[was], design.kept.map(it => it.poses[was]))
  }

  for i, origin in origins {
    if origin is none { add_new_part(edit so_far, parts[i]) }
  }

  so_far
}

// A part that stays has its pose from `before`, and the new ones have theirs from the end of
// `landed`.
fn in_listed_order(origins: [Size?], before: [Pose], landed: [Pose]) -> List<Pose> {
  claim result.size == origins.size and every i, origin in origins {
    if origin is some(was) { result[i] == before.get(was) }
  }

  var poses = List<Pose>()
  var next_new = origins.count(origin => origin is not none)
  for origin in origins {
    poses.push(if origin is some(was) { before[was] } else { landed[next_new] })
    if origin is none { next_new += 1 }
  }

  poses
}
