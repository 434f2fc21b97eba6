// The controls for the selected part.
import icons { Icon }
import ../rules/geometry { Point }
import ../rules/limits { up_to }
import ../rules/part { Part }
import ../rules/pose { Pose }
import ../state/hand
import ../state/project
import ./controls { LengthField, Tool }

// A mouse's press saves the position that's being typed, but a finger's doesn't, and a new
// selection would take the field away. So that touch only leaves the field, and this returns true.
pub fn ends_typing(press: PointerEvent) -> Bool {
  is_typing = Window.find("#selection input", "id").any(((_, is_focused)) => is_focused)
  if not is_typing or not (press.touch or press.pen) { return false }
  Window.focus("selection")
  true
}

pub view SelectionBar() {
  <div id="selection" class="selection-bar" tabindex="-1">
    if hand.selected is some(part) {
      <Controls
        key={project.parts[part].name}
        part={project.parts[part]}
        pose={project.design.poses[part]}
      />
    } else {
      <span class="muted">
        "Drag a part, and watch its threads. "
        <kbd>"R"</kbd>
        " turns it and "
        <kbd>"F"</kbd>
        " flips it. Or press Untangle."
      </span>
    }
  </div>
}

view Controls(part: Part, pose: Pose) {
  live board = project.design.board

  // When several parts would move, a refusal has to say which one would leave the board.
  live whose: Text = if hand.partners.is_empty() { "" } else { "{part.name}'s " }

  <span class="identity">
    <strong>{part.name}</strong> " {pose.side.name}, {pose.turn.degrees}°"
  </span>
  <span class="set">
    "X"
    <LengthField
      id="selection-x"
      label="X"
      whose={@whose}
      length={pose.x}
      limits={up_to(@board.width)}
      disabled={part.is_pinned}
      on.enter={hand.move_selected(:put(Point { x: value, y: pose.y }))}
    />
    "Y"
    <LengthField
      label="Y"
      whose={@whose}
      length={pose.y}
      limits={up_to(@board.height)}
      disabled={part.is_pinned}
      on.enter={hand.move_selected(:put(Point { x: pose.x, y: value }))}
    />
  </span>
  <span class="set">
    <Tool label="Turn left" disabled={part.is_pinned} on.click={hand.move_selected(:turn(1))}>
      <Icon name={icons.rotate_ccw}/>
    </Tool>
    <Tool label="Turn right" disabled={part.is_pinned} on.click={hand.move_selected(:turn(-1))}>
      <Icon name={icons.rotate_cw}/>
    </Tool>
    <button class="ghost" disabled={part.is_pinned} on.click={hand.move_selected(:flip)}>
      <Icon name={icons.layers}/>"Flip"
    </button>
    <button class="ghost" on.click={hand.toggle_pinned()}>
      <Icon name={icons.pin}/>
      if part.is_pinned { "Unpin" } else { "Pin" }
    </button>
  </span>
}
