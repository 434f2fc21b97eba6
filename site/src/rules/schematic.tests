import ./examples
import ./fixtures { crossed_design, two_pin_part }
import ./pose { Pose }
import ./ranking { keep_arrangement }

test "a part that stays keeps its pose, its pinning and its kept places, whatever else changes" {
  var design = crossed_design()
  keep_arrangement(edit design)
  design.place(2, design.poses[2].turned(1).flipped())
  parts = [Part { ..design.parts[2], width: 9000 }, two_pin_part("j1", none, "X")]
  close_pairs = [ClosePair { first: 0, second: 1, max_gap: 100 }]
  expect with_schematic(design, Schematic { parts, close_pairs }) == Design {
    board: design.board,
    parts: [parts[0], Part { ..parts[1], is_pinned: true }],
    poses: [Pose { x: 2800, y: 500, turn: :quarter, side: :bottom }, Pose { x: 500, y: 500 }],
    close_pairs,
    kept: [
      Arrangement { name: "Try 1", poses: [Pose { x: 2800, y: 500 }, Pose { x: 500, y: 500 }] },
    ],
  }
}

test "new parts land where Add part would put them, once the others are removed and resized" {
  var design = examples.weather_badge()
  keep_arrangement(edit design)
  var by_hand = copy design
  by_hand.remove_part(2)
  by_hand.parts[13].height = 2000
  added = ["X1", "X2", "X3"].map(name => two_pin_part(name, none, none))
  applied = with_schematic(design, Schematic { parts: added + by_hand.parts, close_pairs: [] })
  for part in added { add_new_part(edit by_hand, part) }
  expect applied.poses == by_hand.poses[14..] + by_hand.poses[..14]
  expect applied.kept[0].poses == applied.poses
}

test "an empty schematic leaves the board, and the arrangements' names" {
  var design = crossed_design()
  keep_arrangement(edit design)
  expect with_schematic(design, Schematic { parts: [], close_pairs: [] })
    == Design { board: design.board, kept: [Arrangement { name: "Try 1", poses: [] }] }
}
