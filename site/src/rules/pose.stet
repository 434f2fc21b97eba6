// Where a part sits, which way it faces, and which side of the board it's on.
import ./geometry { Length, Point }

// Counterclockwise, as seen from above the board.
pub table Turn   | degrees: Int {
  upright        | 0
  quarter        | 90
  half           | 180
  three_quarters | 270
}

pub spec fn cosine(turn: Turn) -> Int {
  if turn.degrees == 0 { 1 } else if turn.degrees == 180 { -1 } else { 0 }
}

pub spec fn sine(turn: Turn) -> Int {
  if turn.degrees == 90 { 1 } else if turn.degrees == 270 { -1 } else { 0 }
}

pub type Side = top | bottom

// `x` and `y` are the part's center, from the board's bottom left corner.
pub data Pose { x: Length, y: Length, turn: Turn = :upright, side: Side = :top }

pub fn Pose.center(self) -> Point { Point { x: @x, y: @y } }

// Whether it's at the same spot and on the same side, however it's turned.
pub fn Pose.is_at(self, other: Pose) -> Bool { other == Pose { ..self, turn: other.turn } }

pub fn Pose.turned(self, quarters: Int) -> Pose {
  Pose { ..self, turn: Turn.all[(Int(@turn) + quarters).floor_mod(4)] }
}

pub fn Pose.flipped(self) -> Pose {
  Pose { ..self, side: if @side == :top { :bottom } else { :top } }
}

// Where a point that's `offset` from the part's center lands on the board. A part on the bottom is
// seen through the board, so its left and right change places before it's turned.
pub fn Pose.place(self, offset: Point) -> Point {
  spec mirror = if @side == :bottom { -1 } else { 1 }
  claim result.x == @x + mirror * offset.x * cosine(@turn) - offset.y * sine(@turn)
  claim result.y == @y + mirror * offset.x * sine(@turn) + offset.y * cosine(@turn)

  (x, y) = (if @side == :top { offset.x } else { -offset.x }, offset.y)
  match @turn {
    :upright => Point { x: @x + x, y: @y + y }
    :quarter => Point { x: @x - y, y: @y + x }
    :half => Point { x: @x - x, y: @y - y }
    :three_quarters => Point { x: @x + y, y: @y - x }
  }
}

// How far its center is from the pivot's, once it has been turned round that.
pub fn Pose.offset_from(self, pivot: Pose, quarters: Int) -> Point {
  Pose { x: 0, y: 0 }.turned(quarters).place(Point { x: @x - pivot.x, y: @y - pivot.y })
}

// A pose as it's seen from a part that faces along its own x axis: how far ahead it is, how far to
// the left, how it's turned and its side.
pub spec fn seen_from(origin: Pose, pose: Pose) -> (Int, Int, Int, Side) {
  (across, up) = (pose.x - origin.x, pose.y - origin.y)
  (
    across * cosine(origin.turn) + up * sine(origin.turn),
    up * cosine(origin.turn) - across * sine(origin.turn),
    (pose.turn.degrees - origin.turn.degrees + 360) % 360,
    pose.side,
  )
}

test "a pin goes round counterclockwise, and is mirrored on the bottom" {
  (pose, pin) = (Pose { x: 100, y: 200 }, Point { x: 30, y: 10 })
  expect pose.place(pin) == Point { x: 130, y: 210 }
  expect pose.turned(1).place(pin) == Point { x: 90, y: 230 }
  expect pose.turned(2).place(pin) == Point { x: 70, y: 190 }
  expect pose.turned(-1).place(pin) == Point { x: 110, y: 170 }
  expect pose.flipped().place(pin) == Point { x: 70, y: 210 }
  expect pose.flipped().turned(1).place(pin) == Point { x: 90, y: 170 }
}
