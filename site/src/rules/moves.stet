// Proposes moves of a part or a cluster, to spots all over the board and to those beside its
// partners. A spot is where the first part's center goes.
import ./arrangement { area_of, squared_allowance_of, squared_limit_of }
import ./design { Design }
import ./geometry { Area, Point }
import ./pose { Pose, Turn }
import ./proposal { Proposal, Step }
import ./room { best_room, least_room }
import ./spots { Zone, grid_spots, snug_spots, thinned }

// Any of the spots that meet a limit will do, so a large cluster tries only a few.
const most_steps_for_a_pair = 400

// One of the parts that go, once they've been turned. Its area is measured from the spot.
data Member { part: Size, turn: Turn, area: Area }

// The present turn comes first, so that it wins a tie.
pub fn moves_of(design: Design, parts: [Size]) -> List<Proposal> {
  here = design.poses[parts[0]].center()
  var found = List<Proposal>()
  for quarters in 0..Turn.all.size {
    piece = turned_piece(design, parts, quarters)
    on_board = piece.map(member => Zone.on_board(design.board, member.area))
    var spots =
      Set.of(grid_spots(design.board, on_board, parts.size) + by_partners(design, piece, on_board))

    // A cluster may turn where it lies. For one part, that's a turn and not a move.
    if parts.size > 1 and quarters > 0 {
      (was, now) = (middle_of(turned_piece(design, parts, 0)), middle_of(piece))
      spot = Point { x: here.x + was.x - now.x, y: here.y + was.y - now.y }
      if on_board.all(zone => zone.has(spot)) { spots.add(spot) }
    } else {
      spots.retain(spot => spot != here)
    }

    for spot in spots {
      found.push(Proposal {
        tactic: :move,
        steps: piece.map(member => member.step_to(spot, design)),
      })
    }
  }

  found
}

fn turned_piece(design: Design, parts: [Size], quarters: Int) -> List<Member> {
  parts.map(part => {
    pose = design.poses[part].turned(quarters)
    center = pose.offset_from(design.poses[parts[0]], quarters)
    Member { part, turn: pose.turn, area: Area { ..design.parts[part].area(pose), center } }
  })
}

fn Member.step_to(self, spot: Point, design: Design) -> Step {
  (x, y) = (spot.x + @area.center.x, spot.y + @area.center.y)
  Step { part: @part, pose: Pose { ..design.poses[@part], x, y, turn: @turn } }
}

// The middle of the box round them all.
fn middle_of(piece: [Member]) -> Point {
  var left = 0, right = 0, bottom = 0, top = 0
  for member in piece {
    Area { center, width, height } = member.area
    (left, right) = (min(left, center.x - width / 2), max(right, center.x + width / 2))
    (bottom, top) = (min(bottom, center.y - height / 2), max(top, center.y + height / 2))
  }

  Point { x: (left + right) / 2, y: (bottom + top) / 2 }
}

// A pair with a part that stays behind. `kept` is where it's within its limit or no further past
// it.
data Tie { met: Zone, kept: Zone }

fn ties_of(design: Design, piece: [Member]) -> List<Tie> {
  var ties = List<Tie>()
  for member in piece {
    for pair in design.close_pairs {
      partner = pair.partner_of(member.part) else continue
      if piece.any(it => it.part == partner) { continue }
      fixed = area_of(design, design.poses, partner)
      ties.push(Tie {
        met: Zone.near(fixed, member.area, squared_limit_of(pair)),
        kept: Zone.near(fixed, member.area, squared_allowance_of(design, pair)),
      })
    }
  }

  ties
}

// For each pair, the spots at which it's within its limit and no other is worse off.
fn by_partners(design: Design, piece: [Member], on_board: [Zone]) -> List<Point> {
  ties = ties_of(design, piece)
  if ties.is_empty() { return [] }
  roomy = obstacles(design, piece, (one, other) => best_room(design, one, other))
  cramped = obstacles(design, piece, (one, other) => least_room(design, one, other))

  // The pairs that are within their limits now all give the same bounds.
  aims = Set.of(ties.map(wanted => ties.map(tie => if tie == wanted { tie.met } else { tie.kept })))
  var found = List<Point>()
  for aim in aims {
    var spots = snug_spots(aim + on_board, roomy)
    if spots.is_empty() { spots = snug_spots(aim + on_board, cramped) }
    found.append(thinned(spots, most_steps_for_a_pair.ceil_div(piece.size)))
  }

  found
}

fn obstacles(design: Design, piece: [Member], room_between: fn(Size, Size) -> Int) -> List<Zone> {
  var zones = List<Zone>()
  for member in piece {
    for screw in design.board.screws {
      hole = Area { center: screw.center(), width: 0, height: 0 }
      zones.push(Zone.near(hole, member.area, screw.clear_diameter * screw.clear_diameter - 1))
    }

    for other, pose in design.poses {
      if pose.side != design.poses[member.part].side or piece.any(it => it.part == other) {
        continue
      }

      fixed = area_of(design, design.poses, other)
      zones.push(Zone.crowding(fixed, member.area, room_between(member.part, other)))
    }
  }

  zones
}
