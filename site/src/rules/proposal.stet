// A change that the search puts forward, and what it amounts to in the engineer's terms.
import ./geometry { Segment }
import ./pose { Pose, Side }

pub table Tactic | label: Str {
  turn           | "Turns"
  swap           | "Swaps"
  move           | "Moves"
  flip           | "Flips"
}

pub data Step { part: Size, pose: Pose }

// A swap has two steps, and the other tactics have one. The preview draws each step.
pub data Proposal { tactic: Tactic, steps: List<Step> }

pub spec fn leads_to(proposal: Proposal, before: [Pose], after: [Pose]) -> Bool {
  after.size == before.size
    and (every step in proposal.steps { after.get(step.part) == step.pose })
    and every part in 0..after.size {
      after[part] == before[part] or any step in proposal.steps { step.part == part }
    }
}

pub fn Proposal.applied_to(self, poses: [Pose]) -> List<Pose> {
  claim if is_as_named(self, poses) { leads_to(self, poses, result) }

  var after: List<Pose> = poses
  for step in @steps { after[step.part] = step.pose }
  after
}

pub fn Proposal.takes(self, part: Size) -> Bool { @steps.any(step => step.part == part) }

// Whether it takes any part to the other side, as a swap may.
pub fn Proposal.flips(self, poses: [Pose]) -> Bool {
  @steps.any(step => step.pose.side != poses[step.part].side)
}

pub table Direction | degrees: Int {
  left              | 90
  around            | 180
  right             | 270
}

// All that a suggestion's headline says. `turns` is whether a part is turned as well.
pub type Summary =
  | turn(part: Size, direction: Direction)
  | swap(one: Size, other: Size, flips: Bool, turns: Bool)
  | move(part: Size, way: Segment, turns: Bool)
  | flip(part: Size, side: Side, turns: Bool)

// The summary says what happens to the parts that it names, and nothing happens to any other.
pub spec fn tells_all(summary: Summary, before: [Pose], after: [Pose]) -> Bool {
  after.size == before.size and match summary {
    :turn(part, direction) => changes_only(part, part, before, after)
      and is_same_place(before[part], after[part])
      and after[part].turn.degrees == (before[part].turn.degrees + direction.degrees) % 360
    :swap(one, other, flips, turns) => changes_only(one, other, before, after)
      and one != other
      and is_same_place(before[one], after[other])
      and is_same_place(before[other], after[one])
      and flips == (after[one].side != before[one].side)
      and turns == (after[one].turn != before[one].turn or after[other].turn != before[other].turn)
    :move(part, way, turns) => changes_only(part, part, before, after)
      and (way.from.x, way.from.y) == (before[part].x, before[part].y)
      and (way.to.x, way.to.y) == (after[part].x, after[part].y)
      and after[part].side == before[part].side
      and turns == (after[part].turn != before[part].turn)
    :flip(part, side, turns) => changes_only(part, part, before, after)
      and side != before[part].side
      and is_same_place(Pose { ..before[part], side }, after[part])
      and turns == (after[part].turn != before[part].turn)
  }
}

spec fn changes_only(one: Int, other: Int, before: [Pose], after: [Pose]) -> Bool {
  0 <= one < before.size
    and 0 <= other < before.size
    and after.size == before.size
    and every part in 0..before.size { part == one or part == other or after[part] == before[part] }
}

spec fn is_same_place(one: Pose, other: Pose) -> Bool {
  one.x == other.x and one.y == other.y and one.side == other.side
}

// Whether its steps are the kind of change that its tactic names.
pub spec fn is_as_named(proposal: Proposal, poses: [Pose]) -> Bool {
  steps = proposal.steps
  if steps.size != (if proposal.tactic == :swap { 2 } else { 1 }) { return false }
  if any step in steps { step.part >= poses.size } { return false }
  (was, now) = (poses[steps[0].part], steps[0].pose)
  match proposal.tactic {
    :turn => is_same_place(was, now) and now.turn != was.turn
    :swap => steps[0].part != steps[1].part
      and is_same_place(now, poses[steps[1].part])
      and is_same_place(was, steps[1].pose)
    :move => now.side == was.side
    :flip => now.x == was.x and now.y == was.y and now.side != was.side
  }
}

pub fn Proposal.summary(self, poses: [Pose]) -> Summary? {
  claim (result is not none) == is_as_named(self, poses)
  claim every after: List<Pose> {
    if result is some(summary) and leads_to(self, poses, after) { tells_all(summary, poses, after) }
  }

  first = try @steps.first()
  (part, was, now) = (first.part, try poses.get(first.part), first.pose)
  turns = now.turn != was.turn
  if @tactic == :swap {
    [_, second] = @steps else return none
    there = try poses.get(second.part)
    if second.part == part or not now.is_at(there) or not second.pose.is_at(was) { return none }
    return Summary.swap(part, second.part, @flips(poses), turns or second.pose.turn != there.turn)
  }

  if @steps.size != 1 { return none }
  match @tactic {
    :turn if turns and now.is_at(was) => {
      Summary.turn(part, Direction.all[(Int(now.turn) - Int(was.turn)).floor_mod(4) - 1])
    }
    :move if now.side == was.side => {
      Summary.move(part, Segment { from: was.center(), to: now.center() }, turns)
    }
    :flip if now.is_at(was.flipped()) => Summary.flip(part, now.side, turns)
    else => none
  }
}
