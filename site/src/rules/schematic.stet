// A circuit apart from its board: what a list says, and how a design takes it up.
import unicode
import ./design { Arrangement, ClosePair, Design, Places }
import ./groups { groups_of }
import ./landing { add_new_part }
import ./names { Names }
import ./part { Part }

pub data Schematic { parts: List<Part>, close_pairs: List<ClosePair> }

pub fn schematic_of(design: Design) -> Schematic {
  Schematic { parts: design.parts, close_pairs: design.close_pairs }
}

pub fn Schematic.part_names(self) -> Names { Names(@parts.map(part => part.name)) }

pub fn Schematic.group_names(self) -> Names { Names(groups_of(@parts).map(group => group.name)) }

// For each part, its place among those that there were before, or none if it's new.
pub fn Schematic.origins_in(self, before: Schematic) -> List<Size?> {
  names = before.part_names()
  @parts.map(part => names.find(part.name))
}

// It's exactly the name of the part at `was`, or else that's the only part that it matches in any
// case.
spec fn is_name_of(name: Text, was: Size, parts: [Part]) -> Bool {
  parts[was].name == name or every i, part in parts {
    (unicode.lower(part.name) == unicode.lower(name)) == (i == was)
  }
}

// The design with this circuit in place of its own. No two of the parts may have one name.
pub fn with_schematic(take design: Design, listed: Schematic) -> Design {
  spec before = old design
  claim result.parts.size == listed.parts.size and every i, part in listed.parts {
    result.parts[i] == Part { ..part, is_pinned: result.parts[i].is_pinned }
  }

  claim result.close_pairs == listed.close_pairs and result.board == before.board
  claim result.kept.map(it => it.name) == before.kept.map(it => it.name)

  // No part that stays is moved, pinned or unpinned, on the board or in any arrangement.
  claim every i, part in result.parts {
    every was in 0..before.parts.size {
      if is_name_of(part.name, was, before.parts) {
        result.poses[i] == before.poses[was]
          and part.is_pinned == before.parts[was].is_pinned
          and every k, kept in before.kept { result.kept[k].poses[i] == kept.poses[was] }
      }
    }
  }

  claim if listed.parts == before.parts and listed.close_pairs == before.close_pairs {
    result == before
  }

  origins = listed.origins_in(schematic_of(design))
  parts = List.filled_by(origins.size, i => {
    Part { ..listed.parts[i], is_pinned: origins[i] is some(was) and design.parts[was].is_pinned }
  })

  places = places_for(design, parts, origins)
  poses = places.map(it => it.on_board)
  kept = List.filled_by(design.kept.size, k => Arrangement {
    name: design.kept[k].name,
    poses: places.map(it => it.kept[k]),
  })

  // allow(slow-guard): This runs once for each edit.
  Design { board: design.board, parts, poses, close_pairs: listed.close_pairs, kept }
}

// A part that stays keeps its places. A new one keeps clear of all those that stay, at their new
// sizes, and of the new ones before it.
fn places_for(design: Design, parts: [Part], origins: [Size?]) -> List<Places> {
  claim result.size == origins.size and every i, origin in origins {
    if origin is some(was) {
      result[i].on_board == design.poses.get(was)
        and every k, kept in design.kept { result[i].kept.get(k) == kept.poses.get(was) }
    }
  }

  kept = design.kept.map(it => Arrangement { name: it.name, poses: [] })
  var so_far = Design { board: design.board, kept }
  for i, origin in origins {
    if origin is some(was) { so_far.add_part_at(parts[i], design.places_of(was)) }
  }

  var places = List<Places>()
  for i, origin in origins {
    if origin is some(was) {
      places.push(design.places_of(was))
    } else {
      add_new_part(edit so_far, parts[i])
      places.push(so_far.places_of(so_far.parts.size - 1))
    }
  }

  places
}
