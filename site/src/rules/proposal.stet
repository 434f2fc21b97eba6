// A change that the search puts forward, and what it amounts to in the engineer's terms.
import ./geometry { Point, Segment }
import ./outline { Outline, outline_of, squared_gap }
import ./part { Part }
import ./pose { Pose, Side, seen_from }

pub table Tactic | label: Str {
  turn           | "Turns"
  swap           | "Swaps"
  move           | "Moves"
  flip           | "Flips"
}

pub data Step { part: Size, pose: Pose }

// A swap has two steps, and a move has one for each part that goes, in the parts' order. A turn or
// a flip has one. The preview draws each step.
pub data Proposal { tactic: Tactic, steps: List<Step> }

pub spec fn leads_to(proposal: Proposal, before: [Pose], after: [Pose]) -> Bool {
  after.size == before.size
    and (every step in proposal.steps { after.get(step.part) == step.pose })
    and every part in 0..after.size {
      after[part] == before[part] or any step in proposal.steps { step.part == part }
    }
}

pub fn Proposal.applied_to(self, poses: [Pose]) -> List<Pose> {
  claim if is_as_named(self, poses) { leads_to(self, poses, result) }

  var after: List<Pose> = poses
  for step in @steps { after[step.part] = step.pose }
  after
}

pub fn Proposal.takes(self, part: Size) -> Bool { @steps.any(step => step.part == part) }

// Whether the part is in the piece that it moves.
pub fn Proposal.carries(self, part: Size) -> Bool { @tactic == :move and @takes(part) }

// Whether it takes any part to the other side, as a swap may.
pub fn Proposal.flips(self, poses: [Pose]) -> Bool {
  @steps.any(step => step.pose.side != poses[step.part].side)
}

pub table Direction | degrees: Int {
  left              | 90
  around            | 180
  right             | 270
}

// All that a suggestion's headline says. `turns` is whether a part is turned as well. A cluster's
// `way` is that of its first part.
pub type Summary =
  | turn(part: Size, direction: Direction)
  | swap(one: Size, other: Size, flips: Bool, turns: Bool)
  | move(part: Size, way: Segment, turns: Bool)
  | move_cluster(parts: List<Size>, way: Segment, turns: Bool)
  | flip(part: Size, side: Side, turns: Bool)

// The summary says what happens to the parts that it names, and nothing happens to any other.
pub spec fn tells_all(summary: Summary, before: [Pose], after: [Pose]) -> Bool {
  after.size == before.size and match summary {
    :turn(part, direction) => changes_only(part, part, before, after)
      and is_same_place(before[part], after[part])
      and after[part].turn.degrees == (before[part].turn.degrees + direction.degrees) % 360
    :swap(one, other, flips, turns) => changes_only(one, other, before, after)
      and one != other
      and is_same_place(before[one], after[other])
      and is_same_place(before[other], after[one])
      and flips == (after[one].side != before[one].side)
      and turns == (after[one].turn != before[one].turn or after[other].turn != before[other].turn)
    :move(part, way, turns) =>
      changes_only(part, part, before, after) and is_moved(before[part], after[part], way, turns)
    :move_cluster(parts, way, turns) => parts.size >= 2
      and (every i in 1..parts.size { parts[i - 1] < parts[i] })
      and (every part in parts { part < before.size })
      and (every part in 0..before.size { parts.has(part) or after[part] == before[part] })
      and is_moved(before[parts[0]], after[parts[0]], way, turns)
      and every part in parts {
        seen_from(after[parts[0]], after[part]) == seen_from(before[parts[0]], before[part])
      }
    :flip(part, side, turns) => changes_only(part, part, before, after)
      and side != before[part].side
      and is_same_place(Pose { ..before[part], side }, after[part])
      and turns == (after[part].turn != before[part].turn)
  }
}

spec fn changes_only(one: Int, other: Int, before: [Pose], after: [Pose]) -> Bool {
  0 <= one < before.size
    and 0 <= other < before.size
    and after.size == before.size
    and every part in 0..before.size { part == one or part == other or after[part] == before[part] }
}

spec fn is_same_place(one: Pose, other: Pose) -> Bool {
  one.x == other.x and one.y == other.y and one.side == other.side
}

spec fn is_moved(was: Pose, now: Pose, way: Segment, turns: Bool) -> Bool {
  (way.from.x, way.from.y) == (was.x, was.y)
    and (way.to.x, way.to.y) == (now.x, now.y)
    and now.side == was.side
    and turns == (now.turn != was.turn)
}

// Moving a cluster changes no gap between two of its parts, whatever their sizes.
pub proof fn cluster_keeps_its_gaps(
  summary: Summary,
  before: [Pose],
  after: [Pose],
  one: Size,
  other: Size,
  one_part: Part,
  other_part: Part,
) {
  require tells_all(summary, before, after)
  require summary is :move_cluster(parts, _, _) and parts.has(one) and parts.has(other)
  claim squared_gap(outline_of(one_part, after[one]), outline_of(other_part, after[other]))
    == squared_gap(outline_of(one_part, before[one]), outline_of(other_part, before[other]))

  if summary is :move_cluster(parts, _, _) {
    gap_is_as_seen(before[parts[0]], before[one], before[other], one_part, other_part)
    gap_is_as_seen(after[parts[0]], after[one], after[other], one_part, other_part)
  }
}

// A gap is the same from wherever it's seen.
proof fn gap_is_as_seen(origin: Pose, one: Pose, other: Pose, one_part: Part, other_part: Part) {
  claim squared_gap(outline_of(one_part, one), outline_of(other_part, other))
    == squared_gap(outline_from(origin, one_part, one), outline_from(origin, other_part, other))
}

spec fn outline_from(origin: Pose, part: Part, pose: Pose) -> Outline {
  (x, y, degrees, _) = seen_from(origin, pose)
  (across, up) = if degrees % 180 == 0 {
    (part.width, part.height)
  } else {
    (part.height, part.width)
  }

  Outline { left: 2 * x - across, right: 2 * x + across, bottom: 2 * y - up, top: 2 * y + up }
}

// Whether its steps are the kind of change that its tactic names.
pub spec fn is_as_named(proposal: Proposal, poses: [Pose]) -> Bool {
  steps = proposal.steps
  if steps.is_empty() or any step in steps { step.part >= poses.size } { return false }
  (was, now) = (poses[steps[0].part], steps[0].pose)
  match proposal.tactic {
    :turn => steps.size == 1 and is_same_place(was, now) and now.turn != was.turn
    :swap => steps.size == 2
      and steps[0].part != steps[1].part
      and is_same_place(now, poses[steps[1].part])
      and is_same_place(was, steps[1].pose)
    :move => (every i in 1..steps.size { steps[i - 1].part < steps[i].part })
      and every step in steps {
        seen_from(now, step.pose) == seen_from(was, poses[step.part])
      }
    :flip => steps.size == 1 and now.x == was.x and now.y == was.y and now.side != was.side
  }
}

pub fn Proposal.summary(self, poses: [Pose]) -> Summary? {
  claim (result is not none) == is_as_named(self, poses)
  claim every after: List<Pose> {
    if result is some(summary) and leads_to(self, poses, after) { tells_all(summary, poses, after) }
  }

  first = try @steps.first()
  (part, was, now) = (first.part, try poses.get(first.part), first.pose)
  turns = now.turn != was.turn
  if @tactic == :swap {
    [_, second] = @steps else return none
    there = try poses.get(second.part)
    if second.part == part or not now.is_at(there) or not second.pose.is_at(was) { return none }
    return Summary.swap(part, second.part, @flips(poses), turns or second.pose.turn != there.turn)
  }

  if @tactic == :move {
    if not @is_one_piece(poses) { return none }
    way = Segment { from: was.center(), to: now.center() }
    if @steps.size == 1 { return Summary.move(part, way, turns) }
    return Summary.move_cluster(@steps.map(step => step.part), way, turns)
  }

  if @steps.size != 1 { return none }
  match @tactic {
    :turn if turns and now.is_at(was) => {
      Summary.turn(part, Direction.all[(Int(now.turn) - Int(was.turn)).floor_mod(4) - 1])
    }
    :flip if now.is_at(was.flipped()) => Summary.flip(part, now.side, turns)
    else => none
  }
}

// Whether every part is carried along with the first, and turned round it as far as that turns.
fn Proposal.is_one_piece(self, poses: [Pose]) -> Bool {
  require @steps.size > 0 and @steps[0].part < poses.size

  (was, now) = (poses[@steps[0].part], @steps[0].pose)
  quarters = Int(now.turn) - Int(was.turn)
  (@steps.size - 1).all_below(i => @steps[i].part < @steps[i + 1].part) and @steps.all(step => {
    pose = poses.get(step.part) else return false
    offset = pose.offset_from(was, quarters)
    step.pose.center() == Point { x: now.x + offset.x, y: now.y + offset.y }
      and step.pose.turn == pose.turned(quarters).turn
      and step.pose.side == pose.side
  })
}
