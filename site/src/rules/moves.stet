// Proposes moves, to spots all over the board and to those beside a part's partners.
import ./design { ClosePair, Design }
import ./geometry { Area, Point }
import ./pose { Pose, Turn }
import ./problems { area_of, gap_of }
import ./proposal { Proposal, Step }
import ./room { best_room, least_room }
import ./spots { Zone, grid_spots, snug_spots }

// The present turn comes first, so that it wins a tie.
pub fn moves_of(design: Design, part: Size) -> List<Proposal> {
  var found = List<Proposal>()
  for quarters in 0..Turn.all.size {
    turned = design.poses[part].turned(quarters)
    area = design.parts[part].area(Pose { ..turned, x: 0, y: 0 })
    on_board = Zone.on_board(design.board, area)
    spots = grid_spots(design.board, [on_board]) + spots_by_partners(design, part, area)
    for spot in Set.of(spots) {
      if spot == turned.center() { continue }
      pose = Pose { ..turned, x: spot.x, y: spot.y }
      found.push(Proposal { tactic: :move, steps: [Step { part, pose }] })
    }
  }

  found
}

// Spots that keep the pairs as they are, and for each pair that's too far apart, spots that mend
// it.
fn spots_by_partners(design: Design, part: Size, area: Area) -> List<Point> {
  pairs = design.close_pairs.filter(pair => pair.partner_of(part) is not none)
  if pairs.is_empty() { return [] }
  roomy = obstacles(design, part, area, other => best_room(design, part, other))
  cramped = obstacles(design, part, area, other => least_room(design, part, other))
  aims = Set.of(pairs.map(wanted => pairs.map(pair => {
    partner = area_of(design, design.poses, pair.partner_of(part) else panic("it's in the pair"))
    limit = 4 * pair.max_gap * pair.max_gap
    now = area_of(design, design.poses, part).squared_gap_to(partner)
    Zone.near(partner, area, if pair == wanted { limit } else { max(limit, now) })
  })))

  var found = List<Point>()
  for aim in aims {
    bounds = aim + [Zone.on_board(design.board, area)]
    spots = snug_spots(bounds, roomy)
    found.append(if spots.is_empty() { snug_spots(bounds, cramped) } else { spots })
  }

  found
}

fn obstacles(design: Design, part: Size, area: Area, room_to: fn(Size) -> Int) -> List<Zone> {
  var zones = design.board.screws.map(screw => {
    hole = Area { center: screw.center(), width: 0, height: 0 }
    Zone.near(hole, area, screw.clear_diameter * screw.clear_diameter - 1)
  })

  for other, pose in design.poses {
    if other != part and pose.side == design.poses[part].side {
      zones.push(Zone.crowding(area_of(design, design.poses, other), area, room_to(other)))
    }
  }

  zones
}
