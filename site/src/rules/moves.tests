// Moves have to be found wherever there's plainly room for them.
import random
import ./arrangement { area_of }
import ./board { BoardSize, Screw }
import ./design { Design }
import ./fixtures { socket_and_chip, square_part }
import ./geometry { Length }
import ./part { Part }
import ./pose { Pose }
import ./problems { problems_of }
import ./proposal { Tactic }
import ./search { Search }

// Takes suggestions until there are none.
fn untangled(take design: Design, tactics: [Tactic] = [:turn, :swap, :move]) -> Design {
  loop {
    before = copy design.poses
    for part in 0..design.parts.size {
      found = Search(design).suggest(part, tactics)
      if found.max_by(it => it.gain) is some(best) { best.apply(edit design) }
    }

    if design.poses == before { return design }
  }
}

type Percent = Int where 0 <= it <= 100

test "on a board of any shape, a part of any size that fits is brought to its connection" (
  width: BoardSize,
  height: BoardSize,
  share: Percent,
) {
  // U1 is a square in the corner opposite J1, and may be as wide as a strip.
  (shorter, longer) = (min(width, height), max(width, height))
  half = 25 + (min(10_000, min(shorter / 2, longer / 4)) - 25) * share / 100
  far_corner = Pose { x: width - half, y: height - half }
  var design = socket_and_chip(width, height, Pose { x: 200, y: 200 }, far_corner)
  (design.parts[1].width, design.parts[1].height) = (2 * half, 2 * half)

  after = untangled(design)
  expect gap_between(after, 0, 1) <= 100 + min(shorter / 2, longer / 15)
  expect problems_of(after, after.poses).is_empty()
}

fn gap_between(design: Design, one: Size, other: Size) -> Int {
  area_of(design, design.poses, one).gap_to(area_of(design, design.poses, other))
}

// U1 is beside the pinned J1 and within the limit, on a board with odd sizes and nothing else.
fn side_by_side(limit: Length, seed: u32) -> Design {
  var rng = random.new(seed)
  var design = socket_and_chip(6000, 4000, Pose { x: 3000, y: 2000 }, Pose { x: 0, y: 0 })
  design.keep_close(0, 1, limit)
  loop {
    for edit part in design.parts {
      (part.width, part.height) = (50 + rng.below(900), 50 + rng.below(900))
    }

    design.place(1, design.poses[1].turned(rng.below(4)))
    (fixed, free) = (area_of(design, design.poses, 0), area_of(design, design.poses, 1))
    (across, up) = ((fixed.width + free.width + 1) / 2, (fixed.height + free.height + 1) / 2)
    gap = if limit < 50 { rng.below(limit + 1) } else { 49 + rng.below(min(limit, 300) - 48) }
    way = 2 * rng.below(2) - 1
    (x, y) = if rng.chance(0.5) {
      (way * (across + gap), rng.below(2 * up) - up)
    } else {
      (rng.below(2 * across) - across, way * (up + gap))
    }

    design.place(1, Pose { ..design.poses[1], x: 3000 + x, y: 2000 + y })
    if (if limit < 50 { 0 } else { min(limit, 51) }) <= gap_between(design, 0, 1) <= limit {
      return design
    }
  }
}

// Strews screws and pinned parts round the middle, wherever they leave U1 the room that it has.
fn hemmed_in(take design: Design, seed: u32) -> Design {
  var rng = random.new(seed)
  kept_clear = area_of(design, design.poses, 1)
  for number in 0..60 {
    (x, y) = (1500 + rng.below(3000), 500 + rng.below(3000))
    if number % 10 == 0 {
      screw = Screw { x, y, clear_diameter: 100 + rng.below(900) }
      if not screw.is_blocked_by(kept_clear) { design.board.screws.push(screw) }
      continue
    }

    (width, height) = (50 + rng.below(900), 50 + rng.below(900))
    part = Part { ..square_part("B{number}", none, none), width, height, is_pinned: true }
    if part.area(Pose { x, y }).gap_to(kept_clear) > 71 { design.add_part(part, Pose { x, y }) }
  }

  design
}

fn expect_limit_met(limit: Length, seed: u32) {
  var design = hemmed_in(side_by_side(limit, seed), seed)
  design.place(1, Pose { x: 5500, y: 3500 })
  after = untangled(design, [:move])
  expect gap_between(after, 0, 1) <= limit

  // Only a tight limit outranks the usual room, and only between its own two parts.
  if after.poses != design.poses {
    for other in 0..after.parts.size {
      if other != 1 and (other != 0 or limit >= 50) { expect gap_between(after, 1, other) >= 50 }
    }
  }
}

type TightLimit = Int where 0 <= it <= 100

test "if there's one pocket beside a part's partner, a tight limit is met" (
  limit: TightLimit,
  seed: u32,
) {
  expect_limit_met(limit, seed)
}

test "so is any other limit that the form accepts" (limit: Length, seed: u32) {
  expect_limit_met(limit, seed)
}

type ClusterSize = Int where 2 <= it <= 6

// Parts of odd sizes, lying any way in a row far from J1, and joined to it by the one at `joined`.
// Each is tied to an earlier one by a limit that it only just meets.
fn far_cluster(size: ClusterSize, joined: Size, seed: u32) -> Design {
  var rng = random.new(seed)
  var design = socket_and_chip(12_000, 8000, Pose { x: 500, y: 4000 }, Pose { x: 0, y: 0 })
  design.remove_part(1)
  for number in 1..=size {
    part = Part {
      ..square_part("U{number}", if number == joined { "A" } else { none }, none),
      width: 200 + rng.below(300),
      height: 200 + rng.below(300),
    }

    pose = Pose { x: 8000 + 550 * number, y: 1000 + rng.below(300) }.turned(rng.below(4))
    design.add_part(part, if rng.chance(0.3) { pose.flipped() } else { pose })
    if number > 1 {
      partner = 1 + rng.below(number - 1)
      design.keep_close(partner, number, gap_between(design, partner, number))
    }
  }

  design
}

test "any cluster is brought to its connection" (size: ClusterSize, seed: u32) {
  joined = 1 + seed % size
  after = untangled(far_cluster(size, joined, seed))
  expect gap_between(after, 0, joined) <= 1000 and problems_of(after, after.poses).is_empty()
}

test "any cluster is brought within a tight limit of a pinned part" (
  size: ClusterSize,
  limit: TightLimit,
  seed: u32,
) {
  // The row's last part has room beyond it. An odd size might not be able to touch J1 exactly.
  var design = far_cluster(size, 1, seed)
  design.keep_close(0, size, max(1, limit))
  after = untangled(design)
  expect problems_of(after, after.poses).is_empty() and after.poses[0] == design.poses[0]
}

test "a cluster of 60 makes at most ten times the steps to try that one part does" {
  var design = socket_and_chip(30_000, 30_000, Pose { x: 500, y: 500 }, Pose { x: 500, y: 1500 })
  for number in 2..80 {
    pose = Pose { x: 20_000 + number % 10 * 450, y: 20_000 + number / 10 * 450 }
    design.add_part(square_part("U{number}", "A", none), pose)
    if number > 20 { design.keep_close(number - 1, number, 5000) }
  }

  design.keep_close(0, 20, 20_000)
  cluster = moves_of(design, List.filled_by(60, i => 20 + i))
  expect 0 < 60 * cluster.size <= 10 * moves_of(design, [1]).size
}
