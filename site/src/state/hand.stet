// What the engineer has selected or is dragging, and the moves that she makes by hand.
import widgets/toasts
import ../rules/design { Design }
import ../rules/geometry { Area, Point }
import ../rules/partners { partners_of, slide, swing }
import ../rules/pose { Pose }
import ./motion
import ./project

// Dragged things snap to this grid, and an arrow key moves a part this far.
pub const grid = 50

// A pointer that travels less than this while it's down has only clicked.
const tremor_pixels = 4.0

pub type Piece = part(Size) | screw(Size)

// A part that's caught as it glides is drawn short of its `center`, at `seen_at`.
data Grip {
  gesture: Int?,
  piece: Piece,
  pointer: Int,
  pressed_at: Point,
  center: Point,
  seen_at: Point,
  partners: List<Size>,

  // Partners slide from these, so that one that began over an edge can go back to where it was.
  poses: List<Pose>,
}

// A name still means the same part after an Undo or a removal, where an index might not.
var selected_name: Text? = none
var grip: Grip? = none

// The switch that has a part take its close partners along.
pub var brings_partners = false

// The group whose row in the list has the pointer or the focus.
var lit_name: Text? = none

pub live selected = if @selected_name is some(name) { project.design.find(name) } else { none }
pub live lit_group = project.circuit.groups.find_where(group => group.name == @lit_name)
pub live is_dragging = @grip is some(held) and held.gesture == project.gesture

// The parts that go along with the selected one. A drag keeps those that it began with.
pub live partners: List<Size> = match @selected {
  some(part) if @is_dragging and @grip is some(held) and held.piece == :part(part) => held.partners
  some(part) if @brings_partners => partners_of(project.saved, part)
  else => []
}

pub fn toggle_partners() { @brings_partners = not @brings_partners }

pub fn select(name: Text?) { @selected_name = name }

pub fn light_group(name: Text?) { @lit_name = name }

pub fn grab(piece: Piece, pointer: Int, pressed_at: Point) {
  if @is_dragging or not project.begin_gesture() { return }
  center = match piece {
    :part(part) => project.design.poses[part].center()
    :screw(screw) => project.design.board.screws[screw].center()
  }

  seen_at = if piece is :part(part) { motion.poses[part].center() } else { center }
  if piece is :part(part) { select(project.parts[part].name) }
  @grip = Grip {
    gesture: project.gesture,
    piece,
    pointer,
    pressed_at,
    center,
    seen_at,
    partners: if piece is :part(_) { @partners } else { [] },
    poses: project.design.poses,
  }
}

// `pixel` is how much of the board one of the screen's pixels covers.
pub fn drag(pointer: Int, to: Point, pixel: F64) {
  held = copy (@grip else return)
  if held.pointer != pointer { return }
  tremor = max(F64(grid / 2), tremor_pixels * pixel)
  (across, up) =
    (steadied(to.x - held.pressed_at.x, tremor), steadied(to.y - held.pressed_at.y, tremor))
  is_click = across == 0 and up == 0
  wanted = if is_click {
    held.center
  } else {
    Point { x: snap(held.seen_at.x, across), y: snap(held.seen_at.y, up) }
  }

  project.continue_gesture(design => {
    if held.piece is :part(part) and not held.partners.is_empty() {
      design.poses = held.poses
      slide(edit design, part, wanted)
    } else {
      center = if is_click { wanted } else { pulled_inside(design, held.piece, wanted) }
      carry(edit design, held.piece, center)
    }
  })
}

// The tremor in a click mustn't pull a part onto the grid, or the board, from a position that was
// typed.
fn steadied(travel: Int, tremor: F64) -> Int {
  if F64(travel.abs()) < tremor { 0 } else { travel }
}

fn snap(start: Int, travel: Int) -> Int {
  if travel == 0 { start } else { (start + travel + grid / 2).round_down(grid) }
}

fn pulled_inside(design: Design, piece: Piece, center: Point) -> Point {
  (x, y) = design.board.pull_inside(match piece {
    :part(part) => Area { ..design.parts[part].area(design.poses[part]), center }
    :screw(_) => Area { center, width: 300, height: 300 }
  })

  Point { x, y }
}

fn carry(edit design: Design, piece: Piece, center: Point) {
  claim design.parts == old design.parts
  claim every i, pose in design.poses {
    pose == (old design).poses[i] or (piece == :part(i) and not design.parts[i].is_pinned)
  }

  match piece {
    :part(part) => design.place(part, Pose { ..design.poses[part], x: center.x, y: center.y })
    :screw(screw) => {
      design.board.screws[screw].x = center.x
      design.board.screws[screw].y = center.y
    }
  }
}

pub fn drop(pointer: Int) {
  if not @is_dragging or @grip?.pointer != pointer { return }
  @grip = none
  project.finish_gesture()
}

pub fn cancel_drag() {
  if @is_dragging { project.cancel_gesture() }
}

pub fn turn(quarters: Int) {
  move_selected((design, part) => put(edit design, part, design.poses[part].center(), quarters))
}

pub fn flip() {
  move_selected((design, part) => design.place(part, design.poses[part].flipped()))
}

pub fn set_center(center: Point) {
  move_selected((design, part) => put(edit design, part, center, 0))
}

fn put(edit design: Design, part: Size, center: Point, quarters: Int) {
  if @partners.is_empty() {
    design.place(part, Pose { ..design.poses[part].turned(quarters), x: center.x, y: center.y })
  } else if swing(edit design, part, center, quarters) is some(stranded) {
    toasts.show("{design.parts[stranded].name}'s center would be off the board, so nothing moved.")
  }
}

// The board's edge may cut the step short, but never sends a part that's over it another way.
pub fn nudge(across: Int, up: Int) {
  move_selected((design, part) => {
    from = design.poses[part].center()
    to = Point { x: from.x + across * grid, y: from.y + up * grid }
    if not @partners.is_empty() { return slide(edit design, part, to) }
    inside = pulled_inside(design, :part(part), to)
    x = inside.x.clamp(min(from.x, to.x), max(from.x, to.x))
    y = inside.y.clamp(min(from.y, to.y), max(from.y, to.y))
    carry(edit design, :part(part), Point { x, y })
  })
}

pub fn toggle_pinned() {
  part = @selected else return
  project.change(design => design.parts[part].is_pinned = not design.parts[part].is_pinned)
}

// Tab can't get to the fields without selecting each part on the way.
pub fn type_position() {
  if movable_part() is not none { Window.focus("selection-x") }
}

// A part that's turned or flipped in the middle of a drag stays in the hand.
fn move_selected(move: fn(edit Design, Size)) {
  part = movable_part() else return
  if @is_dragging {
    project.continue_gesture(design => move(edit design, part))
    if edit @grip is some(held) { held.poses = project.design.poses }
  } else {
    project.change(design => move(edit design, part))
  }
}

// The selected part, unless it's pinned, in which case the engineer is told so.
fn movable_part() -> Size? {
  part = try @selected
  if not project.parts[part].is_pinned { return part }
  toasts.show("{project.parts[part].name} is pinned. Unpin it to move it.")
  none
}
