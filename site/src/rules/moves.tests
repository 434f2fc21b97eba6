// Moves have to be found wherever there's plainly room for them.
import ./board { BoardSize }
import ./design { Design }
import ./fixtures { socket_and_chip }
import ./pose { Pose }
import ./problems { area_of, problems_of }
import ./proposal { Tactic }
import ./search { Search }

// Takes suggestions until there are none.
fn untangled(take design: Design, tactics: [Tactic] = [:turn, :swap, :move]) -> Design {
  loop {
    before = copy design.poses
    for part in 0..design.parts.size {
      found = Search(design).suggest(part, tactics)
      if found.max_by(it => it.gain) is some(best) { best.apply(edit design) }
    }

    if design.poses == before { return design }
  }
}

type Percent = Int where 0 <= it <= 100

test "on a board of any shape, a part of any size that fits is brought to its connection" (
  width: BoardSize,
  height: BoardSize,
  share: Percent,
) {
  // U1 is a square in the corner opposite J1, and may be as wide as a strip.
  (shorter, longer) = (min(width, height), max(width, height))
  half = 25 + (min(10_000, min(shorter / 2, longer / 4)) - 25) * share / 100
  far_corner = Pose { x: width - half, y: height - half }
  var design = socket_and_chip(width, height, Pose { x: 200, y: 200 }, far_corner)
  (design.parts[1].width, design.parts[1].height) = (2 * half, 2 * half)

  after = untangled(design)
  gap = area_of(after, after.poses, 0).gap_to(area_of(after, after.poses, 1))
  expect gap <= 100 + min(shorter / 2, longer / 15)
  expect problems_of(after, after.poses).is_empty()
}
