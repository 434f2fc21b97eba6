// Suggestions, and the check that decides which are allowed. The search may propose anything, but
// only this file can make a Suggestion or carry one out.
import ./arrangement { area_of, squared_allowance_of, squared_gap_in }
import ./design { ClosePair, Design }
import ./outline { are_apart, is_clear_of, is_on_board, outline_of, squared_gap_of }
import ./pose { Pose }
import ./problems { Problem, has_problem }
import ./proposal { Proposal, Summary, is_as_named, leads_to, tells_all }

// How many problems go, how much nearer close pairs come to their limits, and the effort that's
// saved. They're compared in that order.
pub data Gain { problems: Int = 0, closeness: Int = 0, effort: Int = 0 }
pub Gain is Ordered

// It takes the parts from `before` to `poses`.
pub type Suggestion {
  pub readonly proposal: Proposal,
  pub readonly summary: Summary,
  pub readonly before: List<Pose>,
  pub readonly poses: List<Pose>,
  pub readonly gain: Gain,
}
  // The preview and the headline both give that very change.
  claim leads_to(@proposal, @before, @poses)
  claim tells_all(@summary, @before, @poses)

// What the brief asks of each part that a suggestion moves.
spec fn is_welcome(design: Design, poses: [Pose], part: Size) -> Bool {
  outline = outline_of(design.parts[part], poses[part])
  not design.parts[part].is_pinned
    and is_on_board(outline, design.board)
    and (every screw in design.board.screws { is_clear_of(outline, screw) })
    and every other in 0..poses.size {
      other == part
        or poses[other].side != poses[part].side
        or are_apart(outline, outline_of(design.parts[other], poses[other]))
    }
}

// The pair ends up within its limit, or if it was past that already, no further apart. An
// outline's lengths are doubled, so the limit's square counts four times.
spec fn is_respected(design: Design, poses: [Pose], pair: ClosePair) -> Bool {
  squared_gap_of(design, poses, pair)
    <= max(4 * pair.max_gap * pair.max_gap, squared_gap_of(design, design.poses, pair))
}

spec fn is_safe_change(design: Design, poses: [Pose]) -> Bool {
  poses.size == design.poses.size
    and (every part in 0..poses.size {
      poses[part] == design.poses[part] or is_welcome(design, poses, part)
    })
    and every pair in design.close_pairs { is_respected(design, poses, pair) }
}

pub fn Suggestion.checked(design: Design, proposal: Proposal, gain: Gain) -> Suggestion? {
  claim if result is some(suggestion) { is_safe_change(design, suggestion.poses) }
  claim if result is some(suggestion) {
    suggestion.proposal == proposal
      and suggestion.before == design.poses
      and suggestion.gain == gain
  }

  claim if result is none and is_as_named(proposal, design.poses) {
    not is_safe_change(design, proposal.applied_to(design.poses))
  }

  summary = try proposal.summary(design.poses)
  poses = proposal.applied_to(design.poses)
  if not allows(design, poses) { return none }
  Suggestion { proposal, summary, before: design.poses, poses, gain }
}

// It's checked again, since the design may have changed since the suggestion was made. If any part
// has moved, it does nothing, since it would put that part back without saying so.
pub fn Suggestion.apply(self, edit design: Design) {
  claim identical(design, Design { ..old design, poses: design.poses })
  claim design.poses
    == if old design.poses == @before and is_safe_change(old design, @poses) {
      @poses
    } else {
      old design.poses
    }

  claim every part in 0..design.parts.size {
    if design.parts[part].is_pinned { design.poses[part] == (old design).poses[part] }
  }

  // Checks never has anything new to report, such as an overlap or a pair that's too far apart.
  claim every problem: Problem {
    if has_problem(design, design.poses, problem) {
      has_problem(old design, old design.poses, problem)
    }
  }

  if design.poses == @before and allows(design, @poses) { design.poses = @poses }
}

fn allows(design: Design, poses: [Pose]) -> Bool {
  claim result == is_safe_change(design, poses)

  poses.size == design.poses.size
    and poses.size.all_below(
      part => poses[part] == design.poses[part] or may_go(design, poses, part)
    )
    and design.close_pairs.all(pair => respects(design, poses, pair))
}

fn respects(design: Design, poses: [Pose], pair: ClosePair) -> Bool {
  require pair.first < pair.second < poses.size and poses.size == design.parts.size
  claim result == is_respected(design, poses, pair)

  squared_gap_in(design, poses, pair) <= squared_allowance_of(design, pair)
}

fn may_go(design: Design, poses: [Pose], part: Size) -> Bool {
  require part < poses.size and poses.size == design.parts.size
  claim result == is_welcome(design, poses, part)

  area = area_of(design, poses, part)
  if design.parts[part].is_pinned or not design.board.admits(area) { return false }
  for other in 0..poses.size {
    if other == part or poses[other].side != poses[part].side { continue }
    if area.overlaps(area_of(design, poses, other)) { return false }
  }

  true
}
