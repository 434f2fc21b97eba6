// Moves by hand that take a part's close partners along.
import ./clusters { cluster_of }
import ./design { Design }
import ./geometry { Length, Point }
import ./pose { Pose }
import ./problems { area_of }

// The part and all that go along with it. A pinned part goes nowhere, and takes nothing.
fn party_of(design: Design, part: Size) -> List<Size> {
  if design.parts[part].is_pinned { [] } else { cluster_of(design, part) }
}

pub fn partners_of(design: Design, part: Size) -> List<Size> {
  party_of(design, part).filter(member => member != part)
}

// Moves the part toward a spot, and its partners by as much. On each axis, they stop where the
// first of them reaches the board's edge.
pub fn slide(edit design: Design, part: Size, toward: Point) {
  party = party_of(design, part)
  from = copy design.poses[part]
  var across = toward.x - from.x, up = toward.y - from.y
  for member in party {
    area = area_of(design, design.poses, member)
    across = cut_short(across, area.center.x, area.width, design.board.width)
    up = cut_short(up, area.center.y, area.height, design.board.height)
  }

  before = copy design.poses
  for member in party {
    was = before[member]
    design.place(member, Pose { ..was, x: was.x + across, y: was.y + up })
  }
}

// As much of the travel as takes a part over neither edge, or no further over one.
fn cut_short(travel: Int, center: Int, size: Length, room: Length) -> Int {
  half = (size + 1) / 2
  travel.clamp(min(0, half - center), max(0, room - half - center))
}
