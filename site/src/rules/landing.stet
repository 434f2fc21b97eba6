// Where a new part lands.
import ./arrangement { area_of, with_pinned_parts_in_place }
import ./board { Board, Screw }
import ./design { Design, Places }
import ./geometry { Area, Length, squared_distance }
import ./outline { Outline, are_apart, is_clear_of, is_on_board, outline_of }
import ./part { Part }
import ./pose { Pose }

part proofs/landing

// The finest grid that's tried. The claims have their own copy, in `promised_spacing`.
const fine_spacing = 50

// The coarse grid has about this many steps along the board's longer side.
const coarse_steps = 60

// The spots that one try looks at. The coarse grid is quick, and nearly always has a free one.
type Spots = coarse_grid | middle | fine_grid

// Finds the part a place on the board, and one in each kept arrangement. Its name has to be new.
pub fn add_new_part(edit design: Design, part: Part) {
  spec before = old design
  spec last = before.parts.size
  claim design.parts == before.parts + [part] and design.poses[..last] == before.poses
  claim design.board == before.board and design.close_pairs == before.close_pairs
  claim is_good_landing(before, before.poses, part, design.poses[last])
  claim design.kept.size == before.kept.size and every k, was in before.kept {
    (on_board, there) = (design.poses[last], design.kept[k].poses[last])
    design.kept[k].name == was.name
      and design.kept[k].poses[..last] == was.poses
      and is_good_landing(before, was.poses, part, there)
      and if is_free_spot(before, was.poses, part, on_board) { there == on_board }
  }

  pose = free_pose(design, design.poses, part)
  kept_poses = design.kept.map(kept => {
    is_free = is_clear_of_all(areas_on_top(design, kept.poses), design.board, part, pose)
    if is_free { pose } else { free_pose(design, kept.poses, part) }
  })

  design.add_part_at(part, Places { on_board: pose, kept: kept_poses })
}

// The tries, in the order that README.md gives. A part on the bottom isn't in the way, but the new
// one is easier to see if it keeps off those too.
fn free_pose(design: Design, arranged: [Pose], part: Part) -> Pose {
  require arranged.size == design.parts.size
  claim is_good_landing(design, arranged, part, result)

  board = design.board
  poses = with_pinned_parts_in_place(design, arranged)
  on_either_side = List.filled_by(poses.size, i => area_of(design, poses, i))
  if first_free([:coarse_grid, :middle, :fine_grid], on_either_side, board, part) is some(spot) {
    return spot
  }

  // With no part on the bottom, the same tries would only fail again, and the fine grid is slow.
  on_top = areas_on_top(design, arranged)
  if on_top != on_either_side
      and first_free([:middle, :coarse_grid, :fine_grid], on_top, board, part) is some(spot) {
    return spot
  }

  middle_of(board)
}

// The first try that has a free spot gives the one that's nearest the middle.
fn first_free(tries: [Spots], taken: [Area], board: Board, part: Part) -> Pose? {
  claim if result is some(spot) { fits(taken, board, part, spot) }
  claim if result is none and tries.has(:fine_grid) { not fits_on_fine_grid(taken, board, part) }

  middle = middle_of(board)
  coarse_spacing = (max(board.width, board.height) / coarse_steps).round_up(fine_spacing)
  for spots in tries {
    found = match spots {
      :coarse_grid => nearest_on_grid(taken, board, part, coarse_spacing)
      :middle => if is_clear_of_all(taken, board, part, middle) { some(middle) } else { none }
      :fine_grid => nearest_on_grid(taken, board, part, fine_spacing)
    }

    if found is not none { return found }
  }

  none
}

fn middle_of(board: Board) -> Pose { Pose { x: board.width / 2, y: board.height / 2 } }

fn areas_on_top(design: Design, arranged: [Pose]) -> List<Area> {
  require arranged.size == design.parts.size
  claim every part: Part {
    every pose: Pose {
      if is_unturned_on_top(pose) {
        fits(result, design.board, part, pose) == is_free_spot(design, arranged, part, pose)
      }
    }
  }

  poses = with_pinned_parts_in_place(design, arranged)
  var areas = List<Area>()
  for i, pose in poses {
    invariant every done in 0..i {
      if poses[done].side == :top {
        any area in areas {
          outline_round(area) == outline_of(design.parts[done], poses[done])
        }
      }
    }

    invariant every area in areas {
      any done in 0..i {
        poses[done].side == :top
          and outline_round(area) == outline_of(design.parts[done], poses[done])
      }
    }

    if pose.side == :top { areas.push(area_of(design, poses, i)) }
  }

  areas
}

fn is_clear_of_all(taken: [Area], board: Board, part: Part, pose: Pose) -> Bool {
  claim if is_unturned_on_top(pose) { result == fits(taken, board, part, pose) }

  area = part.area(pose)
  board.admits(area) and not taken.any(other => area.overlaps(other))
}

fn nearest_on_grid(taken: [Area], board: Board, part: Part, spacing: Int) -> Pose? {
  claim if result is some(spot) { fits(taken, board, part, spot) }
  claim if result is none and spacing == fine_spacing { not fits_on_fine_grid(taken, board, part) }

  var free = List<Pose>()
  var x = ((part.width + 1) / 2).round_up(spacing)
  while 2 * x + part.width <= 2 * board.width {
    invariant every spot in free { fits(taken, board, part, spot) }
    invariant if free.is_empty() and spacing == fine_spacing {
      x % fine_spacing == 0 and every spot: Pose {
        if is_on_fine_grid(spot) and spot.x < x { not fits(taken, board, part, spot) }
      }
    }

    free.append(free_in_column(taken, board, part, x, spacing))
    x += spacing
  }

  middle = middle_of(board).center()
  free.min_by(pose => squared_distance(pose.center(), middle))
}

// The fine grid can have a million centers, so this leaps over whatever is in the way.
fn free_in_column(taken: [Area], board: Board, part: Part, x: Length, spacing: Int) -> List<Pose> {
  require part.width <= 2 * x <= 2 * board.width - part.width
  claim every spot in result { fits(taken, board, part, spot) }
  claim if result.is_empty() and spacing == fine_spacing {
    every spot: Pose {
      if is_on_fine_grid(spot) and spot.x == x { not fits(taken, board, part, spot) }
    }
  }

  near = taken.filter(other => 2 * (x - other.center.x).abs() < part.width + other.width)
  var free = List<Pose>()
  var y = ((part.height + 1) / 2).round_up(spacing)
  while 2 * y + part.height <= 2 * board.height {
    invariant part.height <= 2 * y
    invariant if free.is_empty() and spacing == fine_spacing {
      every spot: Pose {
        if is_on_fine_grid(spot) and spot.x == x and spot.y < y {
          not fits(taken, board, part, spot)
        }
      }
    }

    area = part.area(Pose { x, y })
    var next = y + 1
    if near.first_where(other => area.overlaps(other)) is some(other) {
      next = other.center.y + (other.height + part.height + 1) / 2
    } else if board.screws.first_where(screw => screw.is_blocked_by(area)) is some(screw) {
      next = max(next, screw.y + part.height / 2)
      proof screw_stays_in_the_way(part, Pose { x, y }, screw)
    } else {
      free.push(Pose { x, y })
    }

    y = next.round_up(spacing)
  }

  free
}
