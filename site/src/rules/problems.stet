// What's wrong with an arrangement. By hand a part can go anywhere, and these say what to mend.
import ./arrangement { area_of, gap_of }
import ./design { ClosePair, Design }
import ./millimeters
import ./outline { are_apart, is_clear_of, is_on_board, outline_of, squared_gap_of }
import ./pose { Pose }

pub type Problem = overlap(Size, Size) | by_screw(Size) | off_board(Size) | too_far(ClosePair)

pub spec fn has_problem(design: Design, poses: [Pose], problem: Problem) -> Bool {
  parts = design.parts
  poses.size == parts.size and match problem {
    :overlap(one, other) => one < other < parts.size
      and poses[one].side == poses[other].side
      and not are_apart(outline_of(parts[one], poses[one]), outline_of(parts[other], poses[other]))
    :by_screw(part) => part < parts.size and any screw in design.board.screws {
      not is_clear_of(outline_of(parts[part], poses[part]), screw)
    }
    :off_board(part) =>
      part < parts.size and not is_on_board(outline_of(parts[part], poses[part]), design.board)
    :too_far(pair) => design.close_pairs.has(pair)
      and squared_gap_of(design, poses, pair) > 4 * pair.max_gap * pair.max_gap
  }
}

pub fn problems_of(design: Design, poses: [Pose]) -> List<Problem> {
  require poses.size == design.parts.size
  claim every problem: Problem { result.has(problem) == has_problem(design, poses, problem) }

  var found = List<Problem>()
  for part in 0..poses.size {
    invariant every problem in found { has_problem(design, poses, problem) }
    invariant every problem: Problem {
      if has_problem(design, poses, problem) and is_found_before(problem, part) {
        found.has(problem)
      }
    }

    area = area_of(design, poses, part)
    if not design.board.holds(area) { found.push(:off_board(part)) }
    if design.board.screws.any(screw => screw.is_blocked_by(area)) { found.push(:by_screw(part)) }
    spec known = found
    for other in 0..part {
      invariant every problem in found { has_problem(design, poses, problem) }
      invariant every problem in known { found.has(problem) }
      invariant every one in 0..other {
        if has_problem(design, poses, :overlap(one, part)) { found.has(:overlap(one, part)) }
      }

      if poses[other].side == poses[part].side and area.overlaps(area_of(design, poses, other)) {
        found.push(:overlap(other, part))
      }
    }
  }

  spec misfits = found
  for at, pair in design.close_pairs {
    invariant every problem in found { has_problem(design, poses, problem) }
    invariant every problem in misfits { found.has(problem) }
    invariant every done in design.close_pairs[..at] {
      if has_problem(design, poses, :too_far(done)) { found.has(:too_far(done)) }
    }

    if gap_of(design, poses, pair) > pair.max_gap { found.push(:too_far(pair)) }
  }

  found
}

spec fn is_found_before(problem: Problem, part: Int) -> Bool {
  match problem {
    :overlap(_, one) | :by_screw(one) | :off_board(one) => one < part
    :too_far(_) => false
  }
}

// Whether the part is somewhere that it couldn't be fitted.
pub fn Problem.blocks(self, part: Size) -> Bool {
  match self {
    :overlap(one, other) => part == one or part == other
    :by_screw(one) | :off_board(one) => part == one
    :too_far(_) => false
  }
}

pub fn Problem.describe(self, design: Design) -> Text {
  parts = design.parts
  match self {
    :overlap(one, other) => "{parts[one].name} overlaps {parts[other].name}"
    :by_screw(part) => "{parts[part].name} is in a screw's clear area"
    :off_board(part) => "{parts[part].name} is over the board's edge"
    :too_far(pair) => {
      excess = millimeters.exact(gap_of(design, design.poses, pair) - pair.max_gap)
      "{parts[pair.second].name} is {excess} mm too far from {parts[pair.first].name}"
    }
  }
}
