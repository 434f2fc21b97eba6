// Looks for a better place for one part or cluster at a time. Many proposals are ranked by a quick
// estimate, and only the most promising are threaded and measured in full.
import ./arrangement { area_of, gap_of }
import ./clusters { cluster_of }
import ./design { ClosePair, Design }
import ./geometry { Point, distance, squared_distance }
import ./moves { moves_of }
import ./pose { Pose, Turn }
import ./problems { problems_of }
import ./proposal { Proposal, Step, Tactic }
import ./room { least_room, usual_room }
import ./suggestion { Gain, Suggestion }
import ./wiring { Circuit, Effort }

const shortlist_size = 12

// The estimate can't see crossings, so it's a poor judge of swaps. As many of a part's swaps are
// measured as this many comparisons allow, which on a board like the example is all of them.
const comparisons_for_swaps = 500_000

// A suggestion has to save this much to be offered.
const least_saving = 100

// What's known about a design before anything is moved.
pub type Search {
  design: Design,
  circuit: Circuit,
  effort: Int,
  problem_count: Int,
  swaps_measured: Int,
}

pub fn Search.new(design: Design) -> Search {
  circuit = Circuit(design.parts)
  threads = circuit.threads(design.poses)

  // To measure a proposal is to compare each thread, and each part, with all the others.
  comparisons = max(1, threads.size * threads.size + design.parts.size * design.parts.size)
  Search {
    design,
    circuit,
    effort: Effort(threads).total(),
    problem_count: problems_of(design, design.poses).size,
    swaps_measured: max(shortlist_size, comparisons_for_swaps / comparisons),
  }
}

// The best suggestion of each tactic for this part, for those that have one. If it's the first part
// of a cluster, the best move of all that comes last.
pub fn Search.suggest(self, part: Size, tactics: [Tactic]) -> List<Suggestion> {
  // No part changes sides unless flips were asked for.
  claim every found in result {
    tactics.has(:flip) or every i, pose in found.poses { pose.side == @design.poses[i].side }
  }

  if @design.parts[part].is_pinned { return [] }
  var found = tactics.filter_map(tactic => @best_of(@proposals(part, tactic), tactic, tactics))
  cluster = cluster_of(@design, part)
  if tactics.has(:move) and cluster.size > 1 and cluster[0] == part {
    if @best_of(moves_of(@design, cluster), :move, tactics) is some(best) { found.push(best) }
  }

  found
}

fn Search.best_of(self, proposals: [Proposal], tactic: Tactic, ticked: [Tactic]) -> Suggestion? {
  claim if result is some(found) and not ticked.has(:flip) {
    every i, pose in found.poses { pose.side == @design.poses[i].side }
  }

  wanted = proposals.filter(it => ticked.has(:flip) or not it.flips(@design.poses))
  most = if tactic == :swap { @swaps_measured } else { shortlist_size }
  judged = @shortlist(wanted, most).filter_map(proposal => @judge(proposal))
  copy judged.max_by(suggestion => suggestion.gain)
}

fn Search.proposals(self, part: Size, tactic: Tactic) -> List<Proposal> {
  pose = @design.poses[part]
  place = match tactic {
    :swap => return @swaps(part)
    :move => return moves_of(@design, [part])
    :turn => pose
    :flip => pose.flipped()
  }

  each_way_round(part, place).map(step => Proposal { tactic, steps: [step] })
}

// The present turn comes first, so that it wins a tie.
fn each_way_round(part: Size, pose: Pose) -> List<Step> {
  List.filled_by(Turn.all.size, quarters => Step { part, pose: pose.turned(quarters) })
}

// A part swaps only with later ones, so that each pair is offered once.
fn Search.swaps(self, part: Size) -> List<Proposal> {
  var found = List<Proposal>()
  for other in part + 1..@design.parts.size {
    if @design.parts[other].is_pinned { continue }
    (here, there) = (@design.poses[part], @design.poses[other])
    for going in each_way_round(part, Pose { ..there, turn: here.turn }) {
      for coming in each_way_round(other, Pose { ..here, turn: there.turn }) {
        found.push(Proposal { tactic: :swap, steps: [going, coming] })
      }
    }
  }

  found
}

// Those that leave the fewest pairs too far apart come first, as they do among the gains.
fn Search.shortlist(self, proposals: [Proposal], most: Int) -> List<Proposal> {
  claim every proposal in result { proposals.has(proposal) }

  var ranked = List<((Int, Int), Size)>(), poses = copy @design.poses
  for index, proposal in proposals {
    for step in proposal.steps { poses[step.part] = step.pose }
    if @pairs_mended(proposal, poses) is some(mended)
        and proposal.steps.all(step => @has_room(proposal, poses, step.part)) {
      ranked.push(
        ((-mended, proposal.steps.sum(step => @estimate(proposal, poses, step.part))), index)
      )
    }

    for step in proposal.steps { poses[step.part] = @design.poses[step.part] }
  }

  ranked.sort_by(entry => entry.0)
  ranked.truncate(most)
  ranked.map(entry => proposals[entry.1])
}

// It's none if any pair is pulled past its limit, or further past it.
fn Search.pairs_mended(self, proposal: Proposal, poses: [Pose]) -> Int? {
  var mended = 0
  for pair in @design.close_pairs {
    if not proposal.takes(pair.first) and not proposal.takes(pair.second) { continue }
    (before, after) = (@excess(@design.poses, pair), @excess(poses, pair))
    if after > before { return none }
    if before > 0 and after == 0 { mended += 1 }
  }

  mended
}

// A turn or a swap needs no more room than there was, and nor do a cluster's parts among
// themselves.
fn Search.has_room(self, proposal: Proposal, poses: [Pose], part: Size) -> Bool {
  area = area_of(@design, poses, part)
  padded = area.grown_by(usual_room)
  @design.board.admits(area) and poses.size.all_below(other => {
    if other == part or poses[other].side != poses[part].side { return true }
    neighbor = area_of(@design, poses, other)
    not padded.overlaps(neighbor)
      or not area.grown_by(least_room(@design, part, other)).overlaps(neighbor)
      or @is_no_tighter(proposal, poses, part, other)
  })
}

// Whether a turn, a swap or moving both leaves these two at least as far apart as the parts in
// their places were.
fn Search.is_no_tighter(self, proposal: Proposal, poses: [Pose], one: Size, other: Size) -> Bool {
  if proposal.tactic is :move | :flip { return proposal.carries(other) }
  (area, neighbor) = (area_of(@design, poses, one), area_of(@design, poses, other))
  before = [one, other].map(part => area_of(@design, @design.poses, predecessor(proposal, part)))
  not area.overlaps(neighbor)
    and area.squared_gap_to(neighbor) >= before[0].squared_gap_to(before[1])
}

// The part whose place this one takes.
fn predecessor(proposal: Proposal, part: Size) -> Size {
  [going, coming] = proposal.steps else return part
  if part == going.part { coming.part } else if part == coming.part { going.part } else { part }
}

// How far each pin is from the rest of its group, with a heavy charge for straying from a part that
// should be close. A slight charge for travel settles ties.
fn Search.estimate(self, proposal: Proposal, poses: [Pose], part: Size) -> Int {
  var total = distance(poses[part].center(), @design.poses[part].center()) / 100
  for index, group in @circuit.groups {
    for ref in group.pins {
      if ref.part == part {
        total += @reach(@circuit.locate(ref, poses), index, proposal, poses, part)
      }
    }
  }

  for pair in @design.close_pairs {
    if pair.first == part or pair.second == part { total += 50 * @excess(poses, pair) }
  }

  total
}

// The distance to the group's nearest pin on any other part, but for those that move with this one.
fn Search.reach(
  self,
  from: Point,
  group: Size,
  proposal: Proposal,
  poses: [Pose],
  part: Size,
) -> Int {
  others =
    @circuit.groups[group].pins.filter(ref => ref.part != part and not proposal.carries(ref.part))
  nearest = others.min_by(ref => squared_distance(from, @circuit.locate(ref, poses))) else return 0
  distance(from, @circuit.locate(nearest, poses))
}

fn Search.excess(self, poses: [Pose], pair: ClosePair) -> Int {
  max(0, gap_of(@design, poses, pair) - pair.max_gap)
}

fn Search.judge(self, proposal: Proposal) -> Suggestion? {
  claim if result is some(found) { found.proposal == proposal and found.before == @design.poses }

  poses = proposal.applied_to(@design.poses)
  approaches = @design.close_pairs.map(pair => @excess(@design.poses, pair) - @excess(poses, pair))
  gain = Gain {
    problems: @problem_count - problems_of(@design, poses).size,
    closeness: approaches.sum(),
    effort: @effort - Effort(@circuit.threads(poses)).total(),
  }

  if gain < (Gain { effort: least_saving }) { return none }
  Suggestion.checked(@design, proposal, gain)
}
