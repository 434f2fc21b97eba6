// Where a move by hand takes a part, alone or with its partners, and where a drag takes a screw.
import ./arrangement { area_of }
import ./board { Board }
import ./design { Design }
import ./geometry { Area, Point }
import ./partners { slide, swing }
import ./pose { Pose }

// Dragged things snap to this grid, and an arrow key moves a part this far.
const grid = 50

// A pointer that travels less than this while it's down has only clicked.
const tremor_pixels = 4.0

// A drag keeps a screw's hole on the board, though its clear area may overhang. This is as wide as
// the hole of a new screw is drawn.
const screw_hole = 300

pub type Move =
  | drag(Drag)
  | nudge(across: Int, up: Int)
  | put(center: Point)
  | turn(quarters: Int)
  | flip

// A drag pulls the part wholly onto the board, wherever it began. Nothing else pulls it in, and a
// typed position or a turn is never refused.
pub fn move_alone(edit design: Design, part: Size, move: Move) {
  claim identical(design, Design { ..old design, poses: design.poses })
  claim every i, pose in design.poses {
    pose == (old design).poses[i] or (i == part and not design.parts[i].is_pinned)
  }

  (pose, area) = (design.poses[part], area_of(design, design.poses, part))
  moved = match move {
    :drag(drag) => centered_on(pose, drag.kept_inside(design.board, area))
    :nudge(across, up) => centered_on(pose, nudged_inside(design.board, area, across, up))
    :put(center) => centered_on(pose, center)
    :turn(quarters) => pose.turned(quarters)
    :flip => pose.flipped()
  }

  design.place(part, moved)
}

// A drag stops at the edge, and pulls nothing back in. A typed position or a turn is refused if it
// would leave a part's center off the board, and this then returns that part.
pub fn move_with_partners(edit design: Design, part: Size, move: Move) -> Size? {
  from = design.poses[part].center()
  match move {
    :drag(drag) => slide(edit design, part, drag.to)
    :nudge(across, up) => slide(edit design, part, one_step(from, across, up))
    :put(center) => return swing(edit design, part, center, 0)
    :turn(quarters) => return swing(edit design, part, from, quarters)
    :flip => move_alone(edit design, part, move)
  }

  none
}

pub fn drag_screw(edit design: Design, screw: Size, drag: Drag) {
  claim design.parts == old design.parts and design.poses == old design.poses

  hole = Area { center: drag.to, width: screw_hole, height: screw_hole }
  Point { x, y } = drag.kept_inside(design.board, hole)
  design.board.screws[screw].x = x
  design.board.screws[screw].y = y
}

// The center that the pointer asks for. The tremor in a click mustn't pull anything onto the grid,
// or the board, from a position that was typed.
pub type Drag { to: Point, is_click: Bool }

// What was picked up had its center at `center`, and was drawn at `seen_at`. `pixel` is how much of
// the board one of the screen's pixels covers.
pub fn Drag.new(center: Point, seen_at: Point, travel: Point, pixel: F64) -> Drag {
  tremor = max(F64(grid / 2), tremor_pixels * pixel)
  (across, up) = (steadied(travel.x, tremor), steadied(travel.y, tremor))
  if across == 0 and up == 0 { return Drag { to: center, is_click: true } }
  Drag { to: Point { x: snap(seen_at.x, across), y: snap(seen_at.y, up) }, is_click: false }
}

fn steadied(travel: Int, tremor: F64) -> Int {
  if F64(travel.abs()) < tremor { 0 } else { travel }
}

fn snap(start: Int, travel: Int) -> Int {
  if travel == 0 { start } else { (start + travel + grid / 2).round_down(grid) }
}

fn Drag.kept_inside(self, board: Board, area: Area) -> Point {
  if @is_click { @to } else { pulled_inside(board, area, @to) }
}

fn one_step(from: Point, across: Int, up: Int) -> Point {
  Point { x: from.x + across * grid, y: from.y + up * grid }
}

// The board's edge may cut the step short, but never sends a part that's over it another way.
fn nudged_inside(board: Board, area: Area, across: Int, up: Int) -> Point {
  (from, to) = (area.center, one_step(area.center, across, up))
  inside = pulled_inside(board, area, to)
  Point {
    x: inside.x.clamp(min(from.x, to.x), max(from.x, to.x)),
    y: inside.y.clamp(min(from.y, to.y), max(from.y, to.y)),
  }
}

fn pulled_inside(board: Board, area: Area, center: Point) -> Point {
  (x, y) = board.pull_inside(Area { ..area, center })
  Point { x, y }
}

fn centered_on(pose: Pose, center: Point) -> Pose { Pose { ..pose, x: center.x, y: center.y } }
