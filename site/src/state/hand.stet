// What the engineer has selected or is dragging, and the moves that she asks for. Where those take
// a part is in rules/by_hand.stet.
import widgets/toasts
import ../rules/by_hand { Drag, Move, drag_screw, move_alone, move_with_partners }
import ../rules/design { Design }
import ../rules/geometry { Point }
import ../rules/partners { partners_of }
import ../rules/pose { Pose }
import ./motion
import ./project

pub type Piece = part(Size) | screw(Size)

// A part that's caught as it glides is drawn short of its `center`, at `seen_at`.
data Grip {
  gesture: Int?,
  piece: Piece,
  pointer: Int,
  pressed_at: Point,
  center: Point,
  seen_at: Point,
  partners: List<Size>,

  // Each move of the pointer starts from these, so that a partner that began over an edge can go
  // back to where it was.
  poses: List<Pose>,
}

// A name still means the same part after an Undo or a removal, where an index might not.
var selected_name: Text? = none
var grip: Grip? = none

// The switch that has a part take its close partners along.
pub var brings_partners = false

pub live selected = if @selected_name is some(name) { project.design.find(name) } else { none }
pub live is_dragging = @grip is some(held) and held.gesture == project.gesture

// The parts that go along with the selected one. A drag keeps those that it began with.
pub live partners: List<Size> = match @selected {
  some(part) if @is_dragging and @grip is some(held) and held.piece == :part(part) => held.partners
  some(part) if @brings_partners => partners_of(project.saved, part)
  else => []
}

pub fn toggle_partners() { @brings_partners = not @brings_partners }

pub fn select(name: Text?) { @selected_name = name }

pub fn grab(piece: Piece, pointer: Int, pressed_at: Point) {
  if @is_dragging or not project.begin_gesture() { return }
  center = match piece {
    :part(part) => project.design.poses[part].center()
    :screw(screw) => project.design.board.screws[screw].center()
  }

  seen_at = if piece is :part(part) { motion.poses[part].center() } else { center }
  if piece is :part(part) { select(project.parts[part].name) }
  @grip = Grip {
    gesture: project.gesture,
    piece,
    pointer,
    pressed_at,
    center,
    seen_at,
    partners: if piece is :part(_) { @partners } else { [] },
    poses: project.design.poses,
  }
}

// `pixel` is how much of the board one of the screen's pixels covers.
pub fn drag(pointer: Int, to: Point, pixel: F64) {
  held = copy (@grip else return)
  if held.pointer != pointer { return }
  travel = Point { x: to.x - held.pressed_at.x, y: to.y - held.pressed_at.y }
  wanted = Drag(held.center, held.seen_at, travel, pixel)
  project.continue_gesture(design => match held.piece {
    :screw(screw) => drag_screw(edit design, screw, wanted)
    :part(part) => {
      design.poses = held.poses
      move_part(edit design, part, held.partners, :drag(wanted))
    }
  })
}

pub fn drop(pointer: Int) {
  if not @is_dragging or @grip?.pointer != pointer { return }
  @grip = none
  project.finish_gesture()
}

pub fn cancel_drag() {
  if @is_dragging { project.cancel_gesture() }
}

// A part that's turned or flipped in the middle of a drag stays in the hand.
pub fn move_selected(move: Move) {
  part = movable_part() else return
  if @is_dragging {
    project.continue_gesture(design => move_part(edit design, part, @partners, move))
    if edit @grip is some(held) { held.poses = project.design.poses }
  } else {
    project.change(design => move_part(edit design, part, @partners, move))
  }
}

fn move_part(edit design: Design, part: Size, brought: [Size], move: Move) {
  if brought.is_empty() {
    move_alone(edit design, part, move)
  } else if move_with_partners(edit design, part, move) is some(stranded) {
    toasts.show("{design.parts[stranded].name}'s center would be off the board, so nothing moved.")
  }
}

pub fn toggle_pinned() {
  part = @selected else return
  project.change(design => design.parts[part].is_pinned = not design.parts[part].is_pinned)
}

// Tab can't get to the fields without selecting each part on the way.
pub fn type_position() {
  if movable_part() is not none { Window.focus("selection-x") }
}

// The selected part, unless it's pinned, in which case the engineer is told so.
fn movable_part() -> Size? {
  part = try @selected
  if not project.parts[part].is_pinned { return part }
  toasts.show("{project.parts[part].name} is pinned. Unpin it to move it.")
  none
}
