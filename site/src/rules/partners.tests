// Moves with partners are compared with a plain model, on boards where anything goes.
import random
import ./board { Board }
import ./fixtures { two_pin_part }
import ./part { Part }

// Parts may be pinned, larger than the board, over its edge, or left outside it after it shrank.
fn scattered(seed: u32) -> Design {
  var rng = random.new(seed)
  (width, height) = (1000 + rng.below(2000), 1000 + rng.below(2000))
  var design = Design { board: Board { name: "Test board", width, height } }
  for number in 0..1 + rng.below(8) {
    (largest, beyond) = if rng.chance(0.1) { (3000, 500) } else { (400, 0) }
    part = Part {
      ..two_pin_part("U{number}", none, none),
      width: 50 + rng.below(largest),
      height: 50 + rng.below(largest),
      is_pinned: rng.chance(0.15),
    }

    pose = Pose { x: rng.below(width + beyond), y: rng.below(height + beyond) }.turned(rng.below(4))
    design.add_part(part, if rng.chance(0.3) { pose.flipped() } else { pose })
  }

  for _ in 0..design.parts.size {
    (one, other) = (rng.below(design.parts.size), rng.below(design.parts.size))
    if one != other { design.keep_close(one, other, rng.below(500)) }
  }

  design
}

// The parts that the link spreads to, if it never enters a pinned one.
fn linked(design: Design, part: Size) -> List<Size> {
  var is_linked = List.filled_by(design.parts.size, i => i == part)
  for _ in design.parts {
    for pair in design.close_pairs {
      is_free = not design.parts[pair.first].is_pinned and not design.parts[pair.second].is_pinned
      if is_free and (is_linked[pair.first] or is_linked[pair.second]) {
        (is_linked[pair.first], is_linked[pair.second]) = (true, true)
      }
    }
  }

  var found = List<Size>()
  for i, it in design.parts {
    if is_linked[i] and not it.is_pinned { found.push(i) }
  }

  found
}

// Takes steps of 0.01 mm, until one would take a part's leading edge past the board's.
fn walk(edit design: Design, parts: [Size], across: Int, up: Int, steps: Int) {
  for _ in 0..steps {
    for part in parts {
      area = design.parts[part].area(design.poses[part])
      (x, y) = (2 * (area.center.x + across), 2 * (area.center.y + up))
      if across < 0 and x < area.width { return }
      if across > 0 and x + area.width > 2 * design.board.width { return }
      if up < 0 and y < area.height { return }
      if up > 0 and y + area.height > 2 * design.board.height { return }
    }

    for part in parts {
      design.poses[part].x += across
      design.poses[part].y += up
    }
  }
}

type Travel = Int where -1000 <= it <= 1000

test "a slide takes the linked parts as far as a slow walk does" (
  seed: u32,
  across: Travel,
  up: Travel,
) {
  design = scattered(seed)
  for part, pose in design.poses {
    parts = linked(design, part)
    expect partners_of(design, part) == parts.filter(it => it != part)
    var slid = copy design, walked = copy design
    slide(edit slid, part, Point { x: pose.x + across, y: pose.y + up })
    walk(edit walked, parts, across.sign(), 0, across.abs())
    walk(edit walked, parts, 0, up.sign(), up.abs())
    expect slid == walked
  }
}

type Quarters = Int where -1 <= it <= 1

test "a swing puts each linked part where it should, or names one that would be off the board" (
  seed: u32,
  across: Travel,
  up: Travel,
  quarters: Quarters,
) {
  design = scattered(seed)
  for part, pivot in design.poses {
    var expected = copy design, stranded = List<Size>()
    for member in linked(design, part) {
      pose = design.poses[member]
      var right = pose.x - pivot.x, above = pose.y - pivot.y
      for _ in 0..quarters.floor_mod(4) { (right, above) = (-above, right) }
      (x, y) = (pivot.x + across + right, pivot.y + up + above)
      if 0 <= x <= design.board.width and 0 <= y <= design.board.height {
        expected.poses[member] = Pose { ..pose.turned(quarters), x, y }
      } else {
        stranded.push(member)
      }
    }

    var swung = copy design
    match swing(edit swung, part, Point { x: pivot.x + across, y: pivot.y + up }, quarters) {
      some(named) => expect stranded.has(named) and swung == design
      none => expect stranded.is_empty() and swung == expected
    }
  }
}

test "a center may be on the board's edge, but no further" {
  var design = Design { board: Board { name: "Test board", width: 2000, height: 1000 } }
  design.add_part(two_pin_part("R1", none, none), Pose { x: 500, y: 500 })
  design.add_part(two_pin_part("R2", none, none), Pose { x: 1000, y: 300 })
  design.keep_close(0, 1, 100)
  expect swing(edit design, 0, Point { x: 1501, y: 200 }, 0) == 1
  expect swing(edit design, 0, Point { x: 1500, y: 199 }, 0) == 1
  expect swing(edit design, 0, Point { x: 1500, y: 200 }, 0) is none
  expect design.poses[1] == Pose { x: 2000, y: 0 }
}
