import random
import ./board { Board, BoardSize, Screw }
import ./examples
import ./fixtures { crossed_design, stranded_row }
import ./part { Part, Pin, PinLayout }

test "a part that faces the wrong way is turned round" {
  found = Search(crossed_design()).suggest(1, [:turn])
  expect found.map(it => it.poses[1]) == [Pose { x: 500, y: 900, turn: :half }]
  expect found[0].gain == Gain { effort: 700 }
}

test "a part that's 0.3 mm from its neighbor is turned round too" {
  var design = crossed_design()
  design.place(1, Pose { x: 500, y: 730 })
  found = Search(design).suggest(1, [:turn])
  expect found.map(it => it.poses[1]) == [Pose { x: 500, y: 730, turn: :half }]
}

test "on scrambled boards, suggestions add no problem and save what they say" {
  set_time_limit(120s)
  var rng = random.new(each(1, 2, 3)), design = examples.weather_badge(), count = 0
  for part in 0..design.parts.size {
    pose = Pose { x: rng.below(6000), y: rng.below(4200) }.turned(rng.below(4))
    design.place(part, if rng.chance(0.3) { pose.flipped() } else { pose })
  }

  for part in 0..design.parts.size {
    search = Search(design)
    known = problems_of(design, design.poses)
    found = search.suggest(part, Tactic.all)
    for suggestion in found {
      expect problems_of(design, suggestion.poses).all(problem => known.has(problem))
      effort = Effort(search.circuit.threads(suggestion.poses)).total()
      expect effort == search.effort - suggestion.gain.effort
      count += 1
    }

    if found.first() is some(first) { first.apply(edit design) }
  }

  expect count > 15
}

// Five parts of odd sizes, some of them pinned, strewn over both sides with three close pairs.
fn made_up_design(width: BoardSize, height: BoardSize, seed: u32) -> Design {
  var rng = random.new(seed)
  screw = Screw { x: rng.below(width), y: rng.below(height), clear_diameter: 100 + rng.below(900) }
  var design = Design { board: Board { name: "", width, height, screws: [screw] } }
  for number in 0..5 {
    var pins = List<Pin>()
    for pin in 0..rng.below(5) { pins.push(Pin { name: "{pin}", group: "{rng.below(4)}" }) }
    part = Part {
      name: "U{number}",
      kind: :chip,
      width: 50 + rng.below(width / 3),
      height: 50 + rng.below(height / 3),
      layout: PinLayout.all[rng.below(3)],
      pins,
      is_pinned: rng.chance(0.2),
    }

    pose = Pose { x: rng.below(width), y: rng.below(height) }.turned(rng.below(4))
    design.add_part(part, if rng.chance(0.3) { pose.flipped() } else { pose })
  }

  for _ in 0..3 {
    one = rng.below(5)
    design.keep_close(one, (one + 1 + rng.below(4)) % 5, rng.below(width / 2))
  }

  design
}

fn total_excess(design: Design) -> Int {
  design.close_pairs.sum(pair => max(0, gap_of(design, design.poses, pair) - pair.max_gap))
}

fn total_effort(design: Design) -> Int {
  Effort(Circuit(design.parts).threads(design.poses)).total()
}

test "on any board, no part changes sides unless flips were asked for" (
  width: BoardSize,
  height: BoardSize,
  seed: u32,
) {
  design = made_up_design(width, height, seed)
  for suggestion in Search(design).suggest(seed % 5, [:turn, :swap, :move]) {
    expect suggestion.poses.map(pose => pose.side) == design.poses.map(pose => pose.side)
  }
}

test "on any board, each suggestion can be taken, and gains what its card says" (
  width: BoardSize,
  height: BoardSize,
  seed: u32,
) {
  design = made_up_design(width, height, seed)
  for tactic in Tactic.all {
    for suggestion in Search(design).suggest(seed % 5, [tactic]) {
      var after = copy design
      suggestion.apply(edit after)
      expect suggestion.proposal.tactic == tactic and after.poses == suggestion.poses
      gain = Gain {
        problems: problems_of(design, design.poses).size - problems_of(after, after.poses).size,
        closeness: total_excess(design) - total_excess(after),
        effort: total_effort(design) - total_effort(after),
      }

      expect suggestion.gain == gain
      expect gain.problems > 0 or gain.closeness > 0 or gain.effort >= 100
    }
  }
}

// Grows a set of parts until no pair of unpinned parts leads out of it.
fn linked_to(design: Design, part: Size) -> List<Size> {
  var is_in = List.filled_by(design.parts.size, other => other == part)
  for _ in design.parts {
    for pair in design.close_pairs {
      if design.parts[pair.first].is_pinned or design.parts[pair.second].is_pinned { continue }
      if is_in[pair.first] or is_in[pair.second] {
        (is_in[pair.first], is_in[pair.second]) = (true, true)
      }
    }
  }

  List.filled_by(is_in.size, other => Size(other)).filter(other => is_in[other])
}

// How far each corner of each of these parts is from each other corner.
fn shape_of(design: Design, poses: [Pose], parts: [Size]) -> List<Int> {
  corners = parts.flat_map(part => {
    (x, y) = (design.parts[part].width / 2, design.parts[part].height / 2)
    [Point { x, y }, Point { x: -x, y }, Point { x, y: -y }].map(it => poses[part].place(it))
  })

  corners.flat_map(one => corners.map(other => squared_distance(one, other)))
}

test "on any board, a move takes one part or its whole cluster, and keeps that in shape" (
  width: BoardSize,
  height: BoardSize,
  seed: u32,
) {
  design = made_up_design(width, height, seed)
  for part in 0..5 {
    for suggestion in Search(design).suggest(part, [:move]) {
      moved = List.filled_by(5, i => Size(i)).filter(i => suggestion.poses[i] != design.poses[i])
      expect moved == [part] or moved == linked_to(design, part)
      expect shape_of(design, suggestion.poses, moved) == shape_of(design, design.poses, moved)
    }
  }
}

test "a cluster's parts still get their own suggestions, and only those with Moves unticked" {
  var design = stranded_row(["U1", "C1"])
  for part in [1, 2] { design.place(part, design.poses[part].turned(2)) }
  search = Search(design)
  going = [1, 2].map(part => search.suggest(part, [:turn, :move]).map(it => it.proposal.steps.size))
  expect going == [[1, 1, 2], [1, 1]]
  expect search.suggest(1, [:turn, :flip]).all(it => it.proposal.steps.size == 1)
}

test "a cluster with no room to go anywhere else is turned where it lies" {
  // It faces away from J1, in a slot that it only just fits, and that's off the grid.
  var design = stranded_row(["U1", "C1"])
  (design.board.width, design.board.height) = (1801, 1000)
  (design.parts[0].width, design.parts[0].height) = (400, 1000)
  design.poses = [
    Pose { x: 200, y: 500 },
    Pose { x: 1101, y: 500, turn: :half },
    Pose { x: 651, y: 500, turn: :half },
  ]

  wall = Part { ..design.parts[0], name: "J2", width: 450, pins: [] }
  design.add_part(wall, Pose { x: 1576, y: 500 })
  for part in [1, 2] { design.parts[part].height = 900 }
  found = Search(design).suggest(1, [:move]).filter(it => it.proposal.steps.size == 2)
  expect found.map(it => it.poses[1..3]) == [[Pose { x: 651, y: 500 }, Pose { x: 1101, y: 500 }]]
}

type Spacing = Int where 0 <= it <= 100

// Six squares of one size in two rows, so that each turn and swap leaves the outlines as they are.
fn packed_design(spacing: Spacing, seed: u32) -> Design {
  var rng = random.new(seed)
  var design = Design { board: Board { name: "", width: 3000, height: 2000 } }
  for number in 0..6 {
    var pins = List<Pin>()
    for pin in 0..rng.below(7) { pins.push(Pin { name: "{pin}", group: "{rng.below(8)}" }) }
    part = Part {
      name: "U{number}",
      kind: :chip,
      width: 600,
      height: 600,
      layout: :two_edges,
      pins,
    }

    pose = Pose { x: 500 + number % 3 * (600 + spacing), y: 500 + number / 3 * (600 + spacing) }
    design.add_part(part, pose.turned(rng.below(4)))
  }

  design
}

// The most that's saved by exchanging the two parts' places, with each of them any way round. If
// they're the same part, that's a turn.
fn best_saving(design: Design, one: Size, other: Size) -> Int {
  var best = 0
  for turn in Turn.all {
    for other_turn in Turn.all {
      var after = copy design
      after.place(one, Pose { ..design.poses[other], turn })
      after.place(other, Pose { ..design.poses[one], turn: other_turn })
      best = max(best, total_effort(design) - total_effort(after))
    }
  }

  best
}

test "however tightly a board is packed, the best turn is offered" (spacing: Spacing, seed: u32) {
  (design, part) = (packed_design(spacing, seed), seed % 6)
  saving = best_saving(design, part, part)
  expect Search(design).suggest(part, [:turn]).map(it => it.gain.effort)
    == [saving].filter(it => it >= 100)
}

test "however tightly two parts are packed, their best swap is offered" (
  spacing: Spacing,
  seed: u32,
) {
  var design = packed_design(spacing, seed)
  other = 1 + seed % 5
  for part in 1..6 { design.parts[part].is_pinned = part != other }
  saving = best_saving(design, 0, other)
  expect Search(design).suggest(0, [:swap]).map(it => it.gain.effort)
    == [saving].filter(it => it >= 100)
}

test "a swap that saves by uncrossing threads is found, though it looks poor by length" {
  var design = packed_design(0, 4_269_750_535)
  for part in 2..6 { design.parts[part].is_pinned = true }
  expect Search(design).suggest(0, [:swap]).map(it => it.gain.effort) == [456]
}

test "on a small board, the best of all a part's swaps is offered" (spacing: Spacing, seed: u32) {
  design = packed_design(spacing, seed)
  saving = [1, 2, 3, 4, 5].map(other => best_saving(design, 0, other)).max() else 0
  expect Search(design).suggest(0, [:swap]).map(it => it.gain.effort)
    == [saving].filter(it => it >= 100)
}
