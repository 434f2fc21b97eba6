// The check that decides which suggestions are allowed.
import ./fixtures { crossed_design, stranded_row }
import ./proposal { Step }
import ./search { Search }

// A move keeps a part on its side, so this starts it on the side where it's to end up.
fn checked_move(take design: Design, part: Size, pose: Pose) -> Suggestion? {
  design.poses[part].side = pose.side
  Suggestion.checked(design, Proposal { tactic: :move, steps: [Step { part, pose }] }, Gain {})
}

test "the check refuses each thing that the brief forbids, and allows the other side" {
  for (part, pose, is_allowed) in [
    (0, Pose { x: 1500, y: 1500 }, false),
    (2, Pose { x: 899, y: 900 }, false),
    (2, Pose { x: 900, y: 900 }, true),
    (2, Pose { x: 500, y: 900, side: :bottom }, true),
    (2, Pose { x: 3001, y: 2500, side: :bottom }, false),
    (2, Pose { x: 3000, y: 2500 }, true),
    (2, Pose { x: 3900, y: 500 }, false),

    // On end, R2 is 2 mm wide and 4 mm high.
    (2, Pose { x: 3900, y: 500, turn: :quarter }, true),
    (2, Pose { x: 2800, y: 199, turn: :three_quarters }, false),
    (2, Pose { x: 800, y: 900, turn: :quarter }, true),
    (2, Pose { x: 500, y: 1199, turn: :quarter }, false),
    (2, Pose { x: 3100, y: 2500, turn: :three_quarters }, true),
    (2, Pose { x: 3500, y: 2001, turn: :three_quarters }, false),
  ] {
    expect (checked_move(crossed_design(), part, pose) is not none) == is_allowed
  }
}

test "the check lets a close pair reach its limit, and one that's past it go no further" {
  // R2's left edge is 19 mm from J1's right edge.
  for (max_gap, pose, is_allowed) in [
    (2000, Pose { x: 2900, y: 500 }, true),
    (2000, Pose { x: 2901, y: 500 }, false),
    (2000, Pose { x: 2900, y: 701 }, false),
    (2000, Pose { x: 2901, y: 500, side: :bottom }, false),
    (1900, Pose { x: 2800, y: 500, turn: :quarter }, false),
    (300, Pose { x: 2799, y: 500 }, true),
    (300, Pose { x: 2800, y: 700 }, true),
    (300, Pose { x: 2800, y: 701 }, false),
  ] {
    var design = crossed_design()
    design.keep_close(0, 2, max_gap)
    expect (checked_move(design, 2, pose) is not none) == is_allowed
  }
}

test "the check lets parts move together only as one piece, and only if each has room" {
  // C1 is 4.5 mm to the right of U1, and J1's right edge is at 7 mm.
  (upright, turned) = (Pose { x: 1000, y: 2000 }, Pose { x: 1000, y: 2000, turn: :quarter })
  for (u1, c1, is_allowed) in [
    (upright, Pose { x: 1450, y: 2000 }, true),
    (upright, Pose { x: 1449, y: 2000 }, false),
    (upright, Pose { x: 1450, y: 2000, turn: :half }, false),
    (upright, Pose { x: 1450, y: 2000, side: :bottom }, false),
    (turned, Pose { x: 1000, y: 2450, turn: :quarter }, true),
    (turned, Pose { x: 1000, y: 1550, turn: :quarter }, false),
    (turned, Pose { x: 1450, y: 2000, turn: :quarter }, false),
    (Pose { x: 1350, y: 2000, turn: :half }, Pose { x: 900, y: 2000, turn: :half }, true),
    (Pose { x: 1349, y: 2000, turn: :half }, Pose { x: 899, y: 2000, turn: :half }, false),
    (Pose { x: 5351, y: 2000 }, Pose { x: 5801, y: 2000 }, false),
  ] {
    steps: List<Step> = [Step { part: 1, pose: u1 }, Step { part: 2, pose: c1 }]
    proposal = Proposal { tactic: :move, steps }
    checked = Suggestion.checked(stranded_row(["U1", "C1"]), proposal, Gain {})
    expect (checked is not none) == is_allowed
  }
}

test "a suggestion does nothing once another part has moved, or its own has been pinned" {
  suggestion = Search(crossed_design()).suggest(1, [:turn])[0]
  var moved = crossed_design(), pinned = crossed_design()
  moved.place(2, Pose { x: 2000, y: 500 })
  pinned.parts[1].is_pinned = true
  for design in [moved, pinned] {
    var after = copy design
    suggestion.apply(edit after)
    expect after == design
  }
}
