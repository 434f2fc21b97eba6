import random
import ./board { Board, Screw }
import ./design { Arrangement }
import ./fixtures { two_pin_part }
import ./schematic { Schematic, with_schematic }

fn odd_part(name: Str, edit rng: random.Rng) -> Part {
  Part {
    ..two_pin_part(name, none, none),
    width: 50 + rng.below(1000),
    height: 50 + rng.below(1000),
  }
}

fn odd_pose(board: Board, edit rng: random.Rng) -> Pose {
  pose = Pose { x: rng.below(board.width), y: rng.below(board.height) }.turned(rng.below(4))
  if rng.chance(0.3) { pose.flipped() } else { pose }
}

// A strip of odd sizes that lies either way, and may be anything from bare to full.
fn crowded_strip(edit rng: random.Rng) -> Design {
  (long, short) = (1000 + rng.below(9000), 1000 + rng.below(400))
  (width, height) = if rng.chance(0.5) { (long, short) } else { (short, long) }
  var design = Design { board: Board { name: "Strip", width, height } }
  for _ in 0..rng.below(4) {
    spot = odd_pose(design.board, edit rng)
    design.board.screws.push(Screw { x: spot.x, y: spot.y, clear_diameter: 100 + rng.below(1500) })
  }

  for number in 0..rng.below(long / 300) {
    design.add_part(odd_part("R{number}", edit rng), odd_pose(design.board, edit rng))
  }

  design
}

fn fits_at(design: Design, part: Part, pose: Pose, minds_bottom: Bool) -> Bool {
  area = part.area(pose)
  design.board.holds(area)
    and not design.board.screws.any(screw => screw.is_blocked_by(area))
    and not design.parts.size.any_below(i => {
      (minds_bottom or design.poses[i].side == :top)
        and area.overlaps(design.parts[i].area(design.poses[i]))
    })
}

fn grid_of(board: Board, spacing: Int) -> List<Pose> {
  var spots = List<Pose>()
  for x in 0..=board.width by spacing {
    for y in 0..=board.height by spacing { spots.push(Pose { x, y }) }
  }

  spots
}

// It tries every spot, in the order that README.md gives.
fn plain_landing(design: Design, part: Part) -> Pose {
  board = design.board
  middle = Pose { x: board.width / 2, y: board.height / 2 }
  coarse = grid_of(board, (max(board.width, board.height) / 60).ceil_div(50) * 50)
  (only_middle, fine) = (List.filled(1, middle), grid_of(board, 50))
  for (spots, minds_bottom) in [
    (coarse, true),
    (only_middle, true),
    (fine, true),
    (only_middle, false),
    (coarse, false),
    (fine, false),
  ] {
    free = spots.filter(spot => fits_at(design, part, spot, minds_bottom))
    nearest = free.min_by(spot => (spot.x - middle.x).pow(2) + (spot.y - middle.y).pow(2))
    if nearest is some(spot) { return spot }
  }

  middle
}

test "a new part lands where trying every spot would put it" (seed: u32) {
  var rng = random.new(seed)
  design = crowded_strip(edit rng)
  part = odd_part("U1", edit rng)
  expect free_pose(design, design.poses, part) == plain_landing(design, part)
}

// Some of its parts were pinned after two quite different arrangements were kept.
fn strip_with_kept(edit rng: random.Rng) -> Design {
  var design = crowded_strip(edit rng)
  for name in ["Try 1", "Try 2"] {
    poses = List.filled_by(design.parts.size, _ => odd_pose(design.board, edit rng))
    design.kept.push(Arrangement { name, poses })
  }

  for i in 0..design.parts.size { design.parts[i].is_pinned = rng.chance(0.3) }
  design
}

fn add_plainly(design: Design, part: Part) -> Design {
  pose = plain_landing(design, part)
  kept = design.kept.map(it => {
    var gone_back = copy design
    for i, was in it.poses { gone_back.place(i, was) }
    there = if fits_at(gone_back, part, pose, false) {
      pose
    } else {
      plain_landing(gone_back, part)
    }

    Arrangement { name: it.name, poses: it.poses + [there] }
  })

  Design { ..design, parts: design.parts + [part], poses: design.poses + [pose], kept }
}

test "a list's new parts land one by one, on the board and in each arrangement, as a plain model has it" (
  seed: u32,
) {
  var rng = random.new(seed)
  design = strip_with_kept(edit rng)

  // The list may also remove a part and resize another.
  var expected = copy design
  if expected.parts.size > 1 {
    expected.remove_part(0)
    expected.parts[0].width = 50 + rng.below(1000)
  }

  for name in ["U1", "U2"] { expected = add_plainly(expected, odd_part(name, edit rng)) }
  expect with_schematic(design, Schematic { parts: expected.parts, close_pairs: [] }) == expected
}

test "a part on the bottom isn't in the way, on the board or in an arrangement" {
  // The holder covers the whole bottom. R1 is in the middle now, and was out of the way before.
  holder = Part { ..two_pin_part("B1", none, none), width: 2000, height: 1000 }
  (under, middle) = (Pose { x: 1000, y: 500, side: :bottom }, Pose { x: 1000, y: 500 })
  var design = Design {
    board: Board { name: "Badge", width: 2000, height: 1000 },
    parts: [holder, two_pin_part("R1", none, none)],
    poses: [under, middle],
    kept: [Arrangement { name: "Try 1", poses: [under, Pose { x: 200, y: 100 }] }],
  }

  add_new_part(edit design, two_pin_part("R2", none, none))
  expect design.poses[2] == Pose { x: 1000, y: 300 } and design.kept[0].poses[2] == design.poses[2]
}

test "a pocket that only just holds the part is found on the largest board" {
  // Large parts cover all of it, but for a slot 4 mm wide at the left.
  var design = Design { board: Board { name: "Large", width: 50_000, height: 50_000 } }
  for x in [10_400, 25_000, 40_000] {
    for y in [10_000, 25_000, 40_000] {
      slab = Part { ..two_pin_part("U{x}-{y}", none, none), width: 20_000, height: 20_000 }
      design.add_part(slab, Pose { x, y })
    }
  }

  part = two_pin_part("R1", none, none)
  expect free_pose(design, design.poses, part) == Pose { x: 200, y: 25_000 }
  expect free_pose(design, design.poses, Part { ..part, width: 401 })
    == Pose { x: 25_000, y: 25_000 }
}
