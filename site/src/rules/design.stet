// Everything that the engineer has said about her board.
//
// What connects is kept in `parts`, and where things are is kept apart from it in `poses`. That's
// why no move can change a connection.
import json { Json }
import ./board { Board }
import ./geometry { Length }
import ./part { Part }
import ./pose { Pose }

// Two parts, by their places in the list, whose edges should be at most `max_gap` apart.
pub data ClosePair { first: Size, second: Size, max_gap: Length }

// The pair's other part, if this is one of them.
pub fn ClosePair.partner_of(self, part: Size) -> Size? {
  if part == @first { @second } else if part == @second { @first } else { none }
}

// Poses that were set aside, to compare with others.
pub data Arrangement { name: Text, poses: List<Pose> }

pub data Design {
  board: Board,
  parts: List<Part> = [],
  poses: List<Pose> = [],
  close_pairs: List<ClosePair> = [],
  kept: List<Arrangement> = [],
}
  where poses.size == parts.size
    and kept.all(arrangement => arrangement.poses.size == parts.size)
    and close_pairs.all(pair => pair.first < pair.second < parts.size)
    and Set.of(parts.map(part => part.name)).size == parts.size

pub Design is Json

pub fn Design.find(self, name: Str) -> Size? { @parts.find_where(part => part.name == name) }

// Moves, turns or flips a part, unless it's pinned.
pub fn Design.place(edit self, part: Size, pose: Pose) {
  require part < @parts.size
  claim identical(self, Design { ..old self, poses: @poses })
  claim every i in 0..@poses.size {
    @poses[i] == if i == part and not @parts[i].is_pinned { pose } else { (old @poses)[i] }
  }

  if not @parts[part].is_pinned { @poses[part] = pose }
}

// Where one part is: on the board, and in each of the kept arrangements.
pub data Places { on_board: Pose, kept: List<Pose> }

pub fn Design.places_of(self, part: Size) -> Places {
  Places { on_board: @poses[part], kept: @kept.map(it => it.poses[part]) }
}

// The name has to be new.
pub fn Design.add_part_at(edit self, part: Part, places: Places) {
  require places.kept.size == @kept.size
  claim @parts == old @parts + [part] and @poses == old @poses + [places.on_board]
  claim @board == old @board and @close_pairs == old @close_pairs
  claim @kept.size == old @kept.size and every k, was in old @kept {
    @kept[k].name == was.name and @kept[k].poses == was.poses + [places.kept[k]]
  }

  kept = List.filled_by(@kept.size, k => {
    Arrangement { name: @kept[k].name, poses: @kept[k].poses + [places.kept[k]] }
  })

  // allow(slow-guard): This runs once for each edit.
  self = Design { ..self, parts: @parts + [part], poses: @poses + [places.on_board], kept }
}

// Adds it at the same pose on the board and in any kept arrangement.
pub fn Design.add_part(edit self, part: Part, pose: Pose) {
  @add_part_at(part, Places { on_board: pose, kept: List.filled(@kept.size, pose) })
}

// There have to be as many as before.
pub fn Design.set_parts(edit self, parts: [Part]) {
  // allow(slow-guard): This runs once for each edit.
  @parts = parts
}

pub fn Design.remove_part(edit self, part: Size) {
  require part < @parts.size

  // Every other part keeps its pins and its pose, both now and in each arrangement.
  claim @parts.size == old @parts.size - 1 and @kept.size == old @kept.size
  claim every i in 0..@parts.size {
    was = place_before(i, part)
    @parts[i] == (old @parts)[was]
      and @poses[i] == (old @poses)[was]
      and every k, arrangement in @kept { arrangement.poses[i] == (old @kept)[k].poses[was] }
  }

  claim @board == old @board and @kept.map(it => it.name) == (old @kept).map(it => it.name)

  // Their pairs are still between the same parts.
  claim @close_pairs.size
    == old @close_pairs.count(pair => pair.first != part and pair.second != part)
  claim every pair in old @close_pairs {
    pair.first == part or pair.second == part or any now in @close_pairs {
      place_before(now.first, part) == pair.first
        and place_before(now.second, part) == pair.second
        and now.max_gap == pair.max_gap
    }
  }

  close_pairs = @close_pairs.filter(pair => pair.first != part and pair.second != part)

  // allow(slow-guard): This runs once for each edit.
  self = Design {
    board: @board,
    parts: without(@parts, part),
    poses: without(@poses, part),
    close_pairs: close_pairs.map(pair => pair.renumbered_without(part)),
    kept: @kept.map(it => Arrangement { name: it.name, poses: without(it.poses, part) }),
  }
}

spec fn place_before(index: Int, removed: Int) -> Int {
  if index < removed { index } else { index + 1 }
}

fn without<T: Copy + Owned>(items: [T], index: Size) -> List<T> {
  items[..index] + items[index + 1..]
}

fn ClosePair.renumbered_without(self, removed: Size) -> ClosePair {
  first = if @first > removed { @first - 1 } else { @first }
  second = if @second > removed { @second - 1 } else { @second }
  ClosePair { first, second, max_gap: @max_gap }
}

// If the two parts are a pair already, this replaces their limit.
pub fn Design.keep_close(edit self, one: Size, other: Size, max_gap: Length) {
  require one != other
  claim identical(self, Design { ..old self, close_pairs: @close_pairs })
  claim @close_pairs.has(ClosePair { first: min(one, other), second: max(one, other), max_gap })
  claim every was in old @close_pairs {
    @close_pairs.has(was) or (was.first == min(one, other) and was.second == max(one, other))
  }

  pair = ClosePair { first: min(one, other), second: max(one, other), max_gap }
  match @close_pairs.find_where(it => it.first == pair.first and it.second == pair.second) {
    // allow(slow-guard): This runs once for each edit.
    some(index) => @close_pairs[index] = pair
    none => @close_pairs.push(pair)
  }
}
