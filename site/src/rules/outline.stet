// What it means for a part to be on the board, to overlap, to enter a screw's circle or to be near
// another. The claims about suggestions and problems use these words, so they must call none of the
// code that they judge, such as `Part.area` or `Screw.is_blocked_by`.
import ./board { Board, Screw }
import ./design { ClosePair, Design }
import ./geometry { Point }
import ./part { Part }
import ./pose { Pose, cosine, sine }

// A placed part's four edges. Every length here is doubled, to keep halves whole.
pub spec data Outline { left: Int, right: Int, bottom: Int, top: Int }

pub spec fn outline_of(part: Part, pose: Pose) -> Outline {
  across = (part.width * cosine(pose.turn)).abs() + (part.height * sine(pose.turn)).abs()
  up = (part.width * sine(pose.turn)).abs() + (part.height * cosine(pose.turn)).abs()
  Outline {
    left: 2 * pose.x - across,
    right: 2 * pose.x + across,
    bottom: 2 * pose.y - up,
    top: 2 * pose.y + up,
  }
}

pub spec fn is_on_board(outline: Outline, board: Board) -> Bool {
  0 <= outline.left
    and outline.right <= 2 * board.width
    and 0 <= outline.bottom
    and outline.top <= 2 * board.height
}

pub spec fn are_apart(one: Outline, other: Outline) -> Bool {
  one.right <= other.left
    or other.right <= one.left
    or one.top <= other.bottom
    or other.top <= one.bottom
}

// The outline's nearest point is at least a radius from the screw.
pub spec fn is_clear_of(outline: Outline, screw: Screw) -> Bool {
  across = max(0, max(outline.left - 2 * screw.x, 2 * screw.x - outline.right))
  up = max(0, max(outline.bottom - 2 * screw.y, 2 * screw.y - outline.top))
  across * across + up * up >= screw.clear_diameter * screw.clear_diameter
}

// The square of the shortest way between the two.
pub spec fn squared_gap(one: Outline, other: Outline) -> Int {
  across = max(0, max(one.left - other.right, other.left - one.right))
  up = max(0, max(one.bottom - other.top, other.bottom - one.top))
  across * across + up * up
}

// The claims' own `squared_gap_in`, so that a slip in that can't change them too.
pub spec fn squared_gap_of(design: Design, poses: [Pose], pair: ClosePair) -> Int {
  squared_gap(
    outline_of(design.parts[pair.first], poses[pair.first]),
    outline_of(design.parts[pair.second], poses[pair.second]),
  )
}

spec fn encloses(outline: Outline, point: Point) -> Bool {
  outline.left < 2 * point.x < outline.right and outline.bottom < 2 * point.y < outline.top
}

// An outline turns with its part's pins. It encloses where each point of the part's body lands, and
// no other point.
pub proof fn outline_is_the_body(part: Part, pose: Pose, offset: Point) {
  claim encloses(outline_of(part, pose), pose.place(offset))
    == (2 * offset.x.abs() < part.width and 2 * offset.y.abs() < part.height)
}
