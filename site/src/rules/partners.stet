// Moves by hand that take a part's close partners along.
import ./clusters { cluster_of }
import ./design { Design }
import ./geometry { Area, Length, Point }
import ./pose { Pose }
import ./problems { area_of }

// The part and all that go along with it. A pinned part goes nowhere, and takes nothing.
fn party_of(design: Design, part: Size) -> List<Size> {
  if design.parts[part].is_pinned { [] } else { cluster_of(design, part) }
}

pub fn partners_of(design: Design, part: Size) -> List<Size> {
  party_of(design, part).filter(member => member != part)
}

// Moves the part toward a spot, and its partners by as much. On each axis, they stop where the
// first of them reaches the board's edge.
pub fn slide(edit design: Design, part: Size, toward: Point) {
  party = party_of(design, part)
  from = copy design.poses[part]
  var across = toward.x - from.x, up = toward.y - from.y
  for member in party {
    area = area_of(design, design.poses, member)
    across = cut_short(across, area.center.x, area.width, design.board.width)
    up = cut_short(up, area.center.y, area.height, design.board.height)
  }

  move_as_one(edit design, party, from, Point { x: from.x + across, y: from.y + up }, 0)
}

// As much of the travel as takes a part over neither edge, or no further over one.
fn cut_short(travel: Int, center: Int, size: Length, room: Length) -> Int {
  half = (size + 1) / 2
  travel.clamp(min(0, half - center), max(0, room - half - center))
}

// Puts the part at a spot and turns it there, with its partners swung round it. If that would leave
// a center off the board, nothing moves, and this returns that part.
pub fn swing(edit design: Design, part: Size, to: Point, quarters: Int) -> Size? {
  party = party_of(design, part)
  pivot = copy design.poses[part]
  for member in party {
    center = landing(design.poses[member], pivot, to, quarters)
    if not design.board.holds(Area { center, width: 0, height: 0 }) { return member }
  }

  move_as_one(edit design, party, pivot, to, quarters)
  none
}

fn move_as_one(edit design: Design, party: [Size], pivot: Pose, to: Point, quarters: Int) {
  before = copy design.poses
  for member in party {
    Point { x, y } = landing(before[member], pivot, to, quarters)
    design.place(member, Pose { ..before[member].turned(quarters), x, y })
  }
}

// Where a part's center goes when the pivot is turned, and put at `to`.
fn landing(pose: Pose, pivot: Pose, to: Point, quarters: Int) -> Point {
  offset = pose.offset_from(pivot, quarters)
  Point { x: to.x + offset.x, y: to.y + offset.y }
}
