// What's wrong with an arrangement. By hand a part can go anywhere, and these say what to mend.
import ./design { ClosePair, Design }
import ./geometry { Area }
import ./millimeters
import ./pose { Pose }

pub type Problem = overlap(Size, Size) | by_screw(Size) | off_board(Size) | too_far(ClosePair)

pub fn area_of(design: Design, poses: [Pose], part: Size) -> Area {
  design.parts[part].area(poses[part])
}

pub fn gap_of(design: Design, poses: [Pose], pair: ClosePair) -> Int {
  area_of(design, poses, pair.first).gap_to(area_of(design, poses, pair.second))
}

pub fn problems_of(design: Design, poses: [Pose]) -> List<Problem> {
  var found = List<Problem>()
  for part in 0..poses.size {
    area = area_of(design, poses, part)
    if not design.board.holds(area) { found.push(:off_board(part)) }
    if design.board.screws.any(screw => screw.is_blocked_by(area)) { found.push(:by_screw(part)) }
    for other in 0..part {
      if poses[other].side == poses[part].side and area.overlaps(area_of(design, poses, other)) {
        found.push(:overlap(other, part))
      }
    }
  }

  for pair in design.close_pairs {
    if gap_of(design, poses, pair) > pair.max_gap { found.push(:too_far(pair)) }
  }

  found
}

// Whether the part is somewhere that it couldn't be fitted.
pub fn Problem.blocks(self, part: Size) -> Bool {
  match self {
    :overlap(one, other) => part == one or part == other
    :by_screw(one) | :off_board(one) => part == one
    :too_far(_) => false
  }
}

pub fn Problem.describe(self, design: Design) -> Text {
  parts = design.parts
  match self {
    :overlap(one, other) => "{parts[one].name} overlaps {parts[other].name}"
    :by_screw(part) => "{parts[part].name} is in a screw's clear area"
    :off_board(part) => "{parts[part].name} is over the board's edge"
    :too_far(pair) => {
      excess = millimeters.exact(gap_of(design, design.poses, pair) - pair.max_gap)
      "{parts[pair.second].name} is {excess} mm too far from {parts[pair.first].name}"
    }
  }
}
