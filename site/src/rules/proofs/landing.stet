// The words in which landing.stet's claims are made. They call none of its code.
part of landing

// The step that README.md promises. It's apart from `fine_spacing`, so that a slip in that can't
// change the claims too.
const promised_spacing = 50

// The part would cause no overlap, overhang or blocked screw at `pose`, if the others were arranged
// so. Those that are pinned count where they are now.
spec fn is_free_spot(design: Design, arranged: [Pose], part: Part, pose: Pose) -> Bool {
  outline = outline_of(part, pose)
  is_on_board(outline, design.board)
    and (every screw in design.board.screws { is_clear_of(outline, screw) })
    and every i, other in design.parts {
      at = if other.is_pinned { design.poses[i] } else { arranged[i] }
      at.side != pose.side or are_apart(outline, outline_of(other, at))
    }
}

spec fn is_unturned_on_top(pose: Pose) -> Bool { pose.turn == :upright and pose.side == :top }

spec fn is_on_fine_grid(spot: Pose) -> Bool {
  is_unturned_on_top(spot) and spot.x % promised_spacing == 0 and spot.y % promised_spacing == 0
}

// It's free, unless it's the middle and no center on the 0.5 mm grid is.
spec fn is_good_landing(design: Design, arranged: [Pose], part: Part, pose: Pose) -> Bool {
  is_middle = pose.x == design.board.width / 2 and pose.y == design.board.height / 2
  is_full = every spot: Pose {
    if is_on_fine_grid(spot) { not is_free_spot(design, arranged, part, spot) }
  }

  is_unturned_on_top(pose)
    and (is_free_spot(design, arranged, part, pose) or (is_middle and is_full))
}

spec fn outline_round(area: Area) -> Outline {
  (x, y) = (2 * area.center.x, 2 * area.center.y)
  Outline {
    left: x - area.width,
    right: x + area.width,
    bottom: y - area.height,
    top: y + area.height,
  }
}

// The same as `is_free_spot`, once all that's in the way has been listed as areas.
spec fn fits(taken: [Area], board: Board, part: Part, spot: Pose) -> Bool {
  outline = outline_of(part, spot)
  is_unturned_on_top(spot)
    and is_on_board(outline, board)
    and (every screw in board.screws { is_clear_of(outline, screw) })
    and every area in taken { are_apart(outline, outline_round(area)) }
}

spec fn fits_on_fine_grid(taken: [Area], board: Board, part: Part) -> Bool {
  any spot: Pose { is_on_fine_grid(spot) and fits(taken, board, part, spot) }
}

// A part that goes up comes no further from a screw until its bottom edge has passed that.
proof fn screw_stays_in_the_way(part: Part, from: Pose, screw: Screw) {
  require is_unturned_on_top(from) and not is_clear_of(outline_of(part, from), screw)
  claim every spot: Pose {
    if is_unturned_on_top(spot)
        and spot.x == from.x
        and from.y <= spot.y <= screw.y + part.height / 2 {
      not is_clear_of(outline_of(part, spot), screw)
    }
  }
}
