// Where a new part lands.
import ./design { Design }
import ./geometry { Area, squared_distance }
import ./outline { are_apart, is_clear_of, is_on_board, outline_of }
import ./part { Part }
import ./pose { Pose }
import ./problems { area_of }

// The part would cause no overlap, overhang or blocked screw there.
spec fn is_free_spot(design: Design, part: Part, pose: Pose) -> Bool {
  outline = outline_of(part, pose)
  is_on_board(outline, design.board)
    and (every screw in design.board.screws { is_clear_of(outline, screw) })
    and every i, other in design.parts {
      design.poses[i].side != pose.side or are_apart(outline, outline_of(other, design.poses[i]))
    }
}

// It's unturned and on top. It's free, unless it's the middle and no center on the 0.5 mm grid is.
spec fn is_good_landing(design: Design, part: Part, pose: Pose) -> Bool {
  pose.turn == :upright
    and pose.side == :top
    and (is_free_spot(design, part, pose)
      or (pose.x == design.board.width / 2
        and pose.y == design.board.height / 2
        and every spot: Pose {
          if spot.x % 50 == 0 and spot.y % 50 == 0 and spot.turn == :upright and spot.side == :top {
            not is_free_spot(design, part, spot)
          }
        }))
}

// The free spot that's nearest the middle of the board, or the middle itself if there's none.
pub fn free_pose(design: Design, part: Part) -> Pose {
  claim is_good_landing(design, part, result)

  board = design.board
  middle = Pose { x: board.width / 2, y: board.height / 2 }
  spacing = (max(board.width, board.height) / 60).round_up(50)
  var free = List<Pose>()
  for column in 0..=board.width / spacing {
    for row in 0..=board.height / spacing {
      pose = Pose { x: column * spacing, y: row * spacing }
      if is_free(design, part.area(pose)) { free.push(pose) }
    }
  }

  free.min_by(pose => squared_distance(pose.center(), middle.center())) else middle
}

fn is_free(design: Design, area: Area) -> Bool {
  design.board.holds(area)
    and not design.board.screws.any(screw => screw.is_blocked_by(area))
    and not design.parts.size.any_below(part => area.overlaps(area_of(design, design.poses, part)))
}
