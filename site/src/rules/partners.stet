// Moves by hand that take a part's close partners along.
import ./arrangement { area_of }
import ./board { Board }
import ./clusters { cluster_of, is_cut_off_with }
import ./design { Design }
import ./geometry { Area, Length, Point }
import ./outline { Outline, outline_of }
import ./pose { Pose, seen_from }

// The part and all that go along with it. A pinned part goes nowhere, and takes nothing.
fn party_of(design: Design, part: Size) -> List<Size> {
  claim every member in result { member < design.parts.size }

  if design.parts[part].is_pinned { [] } else { cluster_of(design, part) }
}

pub fn partners_of(design: Design, part: Size) -> List<Size> {
  party_of(design, part).filter(member => member != part)
}

// Moves the part toward a spot, and its partners by as much. On each axis, they stop where the
// first of them reaches the board's edge.
pub fn slide(edit design: Design, part: Size, toward: Point) {
  require part < design.parts.size
  spec before = old design
  spec was = before.poses[part]
  claim spares_the_rest(before, design, part)
  claim keeps_partners(before, design, party_of(before, part))
  claim design.poses[part].turn == was.turn
  claim min(was.x, toward.x) <= design.poses[part].x <= max(was.x, toward.x)
  claim min(was.y, toward.y) <= design.poses[part].y <= max(was.y, toward.y)

  // No part goes over an edge, or further over one.
  claim every i in 0..design.parts.size {
    is_no_further_over(outline_in(before, i), outline_in(design, i), design.board)
  }

  // They stop short only if another hundredth would put one of them over the edge ahead.
  claim before.parts[part].is_pinned
    or design.poses[part].x == toward.x
    or any member in party_of(before, part) {
      outline = outline_in(design, member)
      if toward.x < was.x { outline.left < 2 } else { outline.right > 2 * design.board.width - 2 }
    }

  claim before.parts[part].is_pinned
    or design.poses[part].y == toward.y
    or any member in party_of(before, part) {
      outline = outline_in(design, member)
      if toward.y < was.y { outline.bottom < 2 } else { outline.top > 2 * design.board.height - 2 }
    }

  party = party_of(design, part)
  from = design.poses[part].center()
  travel = allowed_travel(design, party, Point { x: toward.x - from.x, y: toward.y - from.y })
  move_as_one(edit design, part, party, Point { x: from.x + travel.x, y: from.y + travel.y }, 0)
}

fn allowed_travel(design: Design, party: [Size], wanted: Point) -> Point {
  proved require every member in party { member < design.parts.size }
  claim is_allowed(design, party, wanted, result)

  var travel = wanted
  for at, member in party {
    invariant is_allowed(design, party[..at], wanted, travel)

    area = area_of(design, design.poses, member)
    travel.x = cut_short(travel.x, area.center.x, area.width, design.board.width)
    travel.y = cut_short(travel.y, area.center.y, area.height, design.board.height)
  }

  travel
}

// As much of the travel as takes a part over neither edge, or no further over one.
fn cut_short(travel: Int, center: Int, size: Length, room: Length) -> Int {
  half = (size + 1) / 2
  travel.clamp(min(0, half - center), max(0, room - half - center))
}

// Puts the part at a spot and turns it there, with its partners swung round it. If that would leave
// a center off the board, nothing moves, and this returns that part.
pub fn swing(edit design: Design, part: Size, to: Point, quarters: Int) -> Size? {
  require part < design.parts.size
  spec before = old design
  claim spares_the_rest(before, design, part)
  claim keeps_partners(before, design, party_of(before, part))
  claim match result {
    some(named) => identical(design, before)
      and party_of(before, part).has(named)
      and not is_on(design.board, swung(before.poses[named], before.poses[part], to, quarters))
    none => before.parts[part].is_pinned
      or (design.poses[part].center() == to
        and design.poses[part].turn.degrees
          == (before.poses[part].turn.degrees + 90 * quarters).floor_mod(360)
        and every member in party_of(before, part) {
          is_on(design.board, (design.poses[member].x, design.poses[member].y))
        })
  }

  party = party_of(design, part)
  for member in party {
    center = center_after_swing(design.poses[member], design.poses[part], to, quarters)
    if not design.board.holds(Area { center, width: 0, height: 0 }) { return member }
  }

  move_as_one(edit design, part, party, to, quarters)
  none
}

fn move_as_one(edit design: Design, part: Size, party: [Size], to: Point, quarters: Int) {
  proved require part < design.parts.size and party == party_of(design, part)
  spec was = old design
  claim spares_the_rest(was, design, part) and keeps_partners(was, design, party)
  claim every i, pose in design.poses {
    if party.has(i) {
      is_swung(was.poses[i], pose, was.poses[part], to, quarters)
    } else {
      pose == was.poses[i]
    }
  }

  before = copy design.poses
  for at, member in party {
    invariant identical(design, Design { ..was, poses: design.poses })
    invariant every i, pose in design.poses {
      if party[..at].has(i) {
        is_swung(before[i], pose, before[part], to, quarters)
      } else {
        pose == before[i]
      }
    }

    Point { x, y } = center_after_swing(before[member], before[part], to, quarters)
    design.place(member, Pose { ..before[member].turned(quarters), x, y })
  }

  prove every one in party {
    every other in party { is_seen_alike(was, design, one, other) }
  } by {
    swings_agree(
      before[one],
      design.poses[one],
      before[other],
      design.poses[other],
      before[part],
      to,
      quarters,
    )
  }
}

// Where a part's center goes when the pivot is turned, and put at `to`.
fn center_after_swing(pose: Pose, pivot: Pose, to: Point, quarters: Int) -> Point {
  claim (result.x, result.y) == swung(pose, pivot, to, quarters)

  offset = pose.offset_from(pivot, quarters)
  Point { x: to.x + offset.x, y: to.y + offset.y }
}

// Only poses change. A pinned part's doesn't, nor that of any part that isn't linked to this one.
spec fn spares_the_rest(before: Design, after: Design, part: Size) -> Bool {
  identical(after, Design { ..before, poses: after.poses })
    and (every i, it in before.parts {
      if it.is_pinned or before.parts[part].is_pinned { after.poses[i] == before.poses[i] }
    })
    and every side: List<Size> {
      if is_cut_off_with(before, part, side) {
        every i in 0..before.poses.size { side.has(i) or after.poses[i] == before.poses[i] }
      }
    }
}

// The party keeps its shape. So does each pair of unpinned parts, so none is left behind.
spec fn keeps_partners(before: Design, after: Design, party: [Size]) -> Bool {
  (every one in party {
    every other in party { is_seen_alike(before, after, one, other) }
  })
    and every pair in before.close_pairs {
      before.parts[pair.first].is_pinned
        or before.parts[pair.second].is_pinned
        or is_seen_alike(before, after, pair.first, pair.second)
    }
}

// Both keep their sides, and the other keeps its place and turn as seen from the one.
spec fn is_seen_alike(before: Design, after: Design, one: Size, other: Size) -> Bool {
  after.poses[one].side == before.poses[one].side
    and seen_from(after.poses[one], after.poses[other])
      == seen_from(before.poses[one], before.poses[other])
}

spec fn outline_in(design: Design, part: Size) -> Outline {
  outline_of(design.parts[part], design.poses[part])
}

spec fn is_no_further_over(was: Outline, now: Outline, board: Board) -> Bool {
  now.left >= min(0, was.left)
    and now.bottom >= min(0, was.bottom)
    and now.right <= max(2 * board.width, was.right)
    and now.top <= max(2 * board.height, was.top)
}

spec fn is_on(board: Board, center: (Int, Int)) -> Bool {
  0 <= center.0 <= board.width and 0 <= center.1 <= board.height
}

// The claims' own `center_after_swing`, so that a slip in that can't change them too.
spec fn swung(pose: Pose, pivot: Pose, to: Point, quarters: Int) -> (Int, Int) {
  (across, up) = (pose.x - pivot.x, pose.y - pivot.y)
  match quarters.floor_mod(4) {
    0 => (to.x + across, to.y + up)
    1 => (to.x - up, to.y + across)
    2 => (to.x - across, to.y - up)
    else => (to.x + up, to.y - across)
  }
}

// It goes the wanted way, and as far as it can without putting any of them further over an edge.
spec fn is_allowed(design: Design, party: [Size], wanted: Point, travel: Point) -> Bool {
  board = design.board
  min(0, wanted.x) <= travel.x <= max(0, wanted.x)
    and min(0, wanted.y) <= travel.y <= max(0, wanted.y)
    and (every member in party {
      is_no_further_over(
        outline_in(design, member),
        shifted(outline_in(design, member), travel),
        board,
      )
    })
    and (travel.x == wanted.x or any member in party {
      outline = shifted(outline_in(design, member), travel)
      if wanted.x < 0 { outline.left < 2 } else { outline.right > 2 * board.width - 2 }
    })
    and (travel.y == wanted.y or any member in party {
      outline = shifted(outline_in(design, member), travel)
      if wanted.y < 0 { outline.bottom < 2 } else { outline.top > 2 * board.height - 2 }
    })
}

spec fn shifted(outline: Outline, travel: Point) -> Outline {
  Outline {
    left: outline.left + 2 * travel.x,
    right: outline.right + 2 * travel.x,
    bottom: outline.bottom + 2 * travel.y,
    top: outline.top + 2 * travel.y,
  }
}

spec fn is_swung(was: Pose, now: Pose, pivot: Pose, to: Point, quarters: Int) -> Bool {
  (now.x, now.y) == swung(was, pivot, to, quarters)
    and Int(now.turn) == (Int(was.turn) + quarters).floor_mod(4)
    and now.side == was.side
}

proof fn swings_agree(
  one: Pose,
  one_now: Pose,
  other: Pose,
  other_now: Pose,
  pivot: Pose,
  to: Point,
  quarters: Int,
) {
  require is_swung(one, one_now, pivot, to, quarters)
  require is_swung(other, other_now, pivot, to, quarters)
  claim seen_from(one_now, other_now) == seen_from(one, other)
}
