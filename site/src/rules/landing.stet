// Where a new part lands.
import ./board { Board }
import ./design { Design }
import ./geometry { Area, Length, squared_distance }
import ./outline { are_apart, is_clear_of, is_on_board, outline_of }
import ./part { Part }
import ./pose { Pose }
import ./problems { area_of }

const fine_spacing = 50

// The part would cause no overlap, overhang or blocked screw there.
spec fn is_free_spot(design: Design, part: Part, pose: Pose) -> Bool {
  outline = outline_of(part, pose)
  is_on_board(outline, design.board)
    and (every screw in design.board.screws { is_clear_of(outline, screw) })
    and every i, other in design.parts {
      design.poses[i].side != pose.side or are_apart(outline, outline_of(other, design.poses[i]))
    }
}

// It's unturned and on top. It's free, unless it's the middle and no center on the 0.5 mm grid is.
spec fn is_good_landing(design: Design, part: Part, pose: Pose) -> Bool {
  pose.turn == :upright
    and pose.side == :top
    and (is_free_spot(design, part, pose)
      or (pose.x == design.board.width / 2
        and pose.y == design.board.height / 2
        and every spot: Pose {
          if spot.x % 50 == 0 and spot.y % 50 == 0 and spot.turn == :upright and spot.side == :top {
            not is_free_spot(design, part, spot)
          }
        }))
}

// A free spot near the middle of the board, or the middle itself if there's none. A part on the
// bottom isn't in the way, but the new one is easier to see if it keeps off those too.
pub fn free_pose(design: Design, part: Part) -> Pose {
  claim is_good_landing(design, part, result)

  board = design.board
  all = List.filled_by(design.parts.size, i => area_of(design, design.poses, i))
  if spot_clear_of(all, board, part) is some(spot) { return spot }
  on_top = areas_on_top(design)
  middle = middle_of(board)
  if on_top.size == all.size or is_clear_of_all(on_top, board, part.area(middle)) { return middle }
  spot_clear_of(on_top, board, part) else middle
}

fn middle_of(board: Board) -> Pose { Pose { x: board.width / 2, y: board.height / 2 } }

fn areas_on_top(design: Design) -> List<Area> {
  var areas = List<Area>()
  for i, pose in design.poses {
    if pose.side == :top { areas.push(area_of(design, design.poses, i)) }
  }

  areas
}

fn is_clear_of_all(taken: [Area], board: Board, area: Area) -> Bool {
  board.holds(area)
    and not board.screws.any(screw => screw.is_blocked_by(area))
    and not taken.any(other => area.overlaps(other))
}

// A coarse grid is quick, and nearly always has a spot.
fn spot_clear_of(taken: [Area], board: Board, part: Part) -> Pose? {
  coarse_spacing = (max(board.width, board.height) / 60).round_up(fine_spacing)
  if nearest_on_grid(taken, board, part, coarse_spacing) is some(spot) { return spot }
  if is_clear_of_all(taken, board, part.area(middle_of(board))) { return middle_of(board) }
  nearest_on_grid(taken, board, part, fine_spacing)
}

fn nearest_on_grid(taken: [Area], board: Board, part: Part, spacing: Int) -> Pose? {
  var free = List<Pose>()
  var x = ((part.width + 1) / 2).round_up(spacing)
  while 2 * x + part.width <= 2 * board.width {
    free.append(free_in_column(taken, board, part, x, spacing))
    x += spacing
  }

  middle = middle_of(board).center()
  free.min_by(pose => squared_distance(pose.center(), middle))
}

// The fine grid can have a million centers, so this leaps over whatever is in the way.
fn free_in_column(taken: [Area], board: Board, part: Part, x: Length, spacing: Int) -> List<Pose> {
  near = taken.filter(other => 2 * (x - other.center.x).abs() < part.width + other.width)
  var free = List<Pose>()
  var y = ((part.height + 1) / 2).round_up(spacing)
  while 2 * y + part.height <= 2 * board.height {
    area = part.area(Pose { x, y })
    var next = y + 1
    if near.first_where(other => area.overlaps(other)) is some(other) {
      next = other.center.y + (other.height + part.height + 1) / 2
    } else if board.screws.first_where(screw => screw.is_blocked_by(area)) is some(screw) {
      next = max(next, screw.y + part.height / 2)
    } else {
      free.push(Pose { x, y })
    }

    y = next.round_up(spacing)
  }

  free
}
