import ./board { Board, BoardSize, Screw }
import ./design { Design }
import ./part { Part, Pin }
import ./pose { Pose }

// It's 4 by 2 mm, and its pins are 1.5 mm to the left and the right of its center.
pub fn two_pin_part(name: Str, left: Text?, right: Text?) -> Part {
  pins: List<Pin> = [Pin { name: "1", group: left }, Pin { name: "2", group: right }]
  Part { name, kind: :resistor, width: 400, height: 200, layout: :two_edges, pins }
}

// R1 is 4 mm above the pinned J1 and faces the wrong way, so A and B cross, and are 5 mm each.
// B goes on for 20 mm from J1 to R2.
pub fn crossed_design() -> Design {
  connector = Part { ..two_pin_part("J1", "A", "B"), kind: :connector, is_pinned: true }
  Design {
    board: Board {
      name: "Test board",
      width: 4000,
      height: 3000,
      screws: [Screw { x: 3500, y: 2500 }],
    },
    parts: [connector, two_pin_part("R1", "B", "A"), two_pin_part("R2", "B", none)],
    poses: [Pose { x: 500, y: 500 }, Pose { x: 500, y: 900 }, Pose { x: 2800, y: 500 }],
  }
}

// It's 4 by 4 mm, and its pins are 1.5 mm to the left and the right of its center.
pub fn square_part(name: Str, left: Text?, right: Text?) -> Part {
  Part { ..two_pin_part(name, left, right), height: 400 }
}

// J1 is pinned, and group A joins its right pin to U1's left one.
pub fn socket_and_chip(width: BoardSize, height: BoardSize, j1: Pose, u1: Pose) -> Design {
  Design {
    board: Board { name: "Test board", width, height },
    parts: [Part { ..square_part("J1", none, "A"), is_pinned: true }, square_part("U1", "A", none)],
    poses: [j1, u1],
  }
}

// The parts are 0.5 mm apart in a row that ends at (54.5, 20), far from J1. Each is joined to the
// one before it, and kept within 1 mm of it unless that's J1.
pub fn stranded_row(names: [Str]) -> Design {
  var design = Design { board: Board { name: "Test board", width: 6000, height: 4000 } }
  socket = Part { ..square_part("J1", none, "0"), is_pinned: true }
  design.add_part(socket, Pose { x: 500, y: 2000 })
  for i, name in names {
    to_come = names.size - 1 - i
    part = square_part(name, "{i}", if to_come == 0 { none } else { "{i + 1}" })
    design.add_part(part, Pose { x: 5450 - 450 * to_come, y: 2000 })
    if i > 0 { design.keep_close(i, i + 1, 100) }
  }

  design
}
