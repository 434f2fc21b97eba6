// The board as a picture, with the parts that are dragged on it.
import page
import ../rules/board { Screw }
import ../rules/design { Design }
import ../rules/geometry { Point }
import ../state/hand { Piece }
import ../state/motion
import ../state/project
import ./footprint { Footprint }
import ./overlay { Overlay }
import ./selection_bar { ends_typing }
import ./shading { Shading }

const margin = 200

// The picture takes in any part that's been left outside a board that shrank. It follows the saved
// design, so that it doesn't change size in the middle of a drag.
live width =
  max(project.saved.board.width, project.saved.poses.map(it => it.x).max() else 0) + 2 * margin

live height =
  max(project.saved.board.height, project.saved.poses.map(it => it.y).max() else 0) + 2 * margin

fn frame_on_screen() -> page.Rect {
  page.rect("#drawing") else panic("the drawing is on the page")
}

fn pixel_size() -> F64 { F64(@width) / frame_on_screen().width }

fn point_under(event: PointerEvent) -> Point {
  (frame, scale) = (frame_on_screen(), pixel_size())
  across = ((event.client_x - frame.x) * scale).round().to_int_clamped(-@width, 2 * @width)
  down = ((event.client_y - frame.y) * scale).round().to_int_clamped(-@height, 2 * @height)
  Point { x: across - margin, y: @height - margin - down }
}

fn press(piece: Piece, event: PointerEvent) {
  if event.button != 0 { return }

  // Otherwise the frame round the picture would take the press, and pan.
  event.stop_propagation()
  if not ends_typing(event) { hand.grab(piece, event.id, point_under(event)) }
}

pub view Drawing() {
  live board = project.design.board

  <svg
    id="drawing"
    role="group"
    aria-label="The board, seen from above"
    viewBox="{-margin} {margin - @height} {@width} {@height}"
    style.--shape="{F64(@width) / F64(@height)}"
    class.dragging={hand.is_dragging}
    on.pointerdown={if not hand.is_dragging and not ends_typing(event) { hand.select(none) }}
  >
    <g
      transform="scale(1 -1)"
      on.pointermove={if hand.is_dragging { hand.drag(event.id, point_under(event), pixel_size()) }}
      on.pointerup={hand.drop(event.id)}
      on.pointercancel={hand.cancel_drag()}
    >
      <pattern id="dots" x="-125" y="-125" width="250" height="250" patternUnits="userSpaceOnUse">
        <circle cx="125" cy="125" r="9" fill="#ffffff28"/>
      </pattern>
      <rect class="outline" width={@board.width} height={@board.height} rx="40"/>
      <rect class="dots" width={@board.width} height={@board.height}/>
      for i, screw in @board.screws key i { <ScrewHole index={i} screw={screw}/> }
      <Parts/>
      <Shading/>
      <Overlay/>
    </g>
  </svg>
}

view ScrewHole(index: Size, screw: Screw) {
  <g
    class="screw"
    transform="translate({screw.x} {screw.y})"
    on.pointerdown={press(:screw(index), event)}
    on.pointermove={}
  >
    <circle class="clear-area" r={screw.clear_diameter / 2}/>
    <circle class="hole" r={screw.clear_diameter / 4} stroke-width={screw.clear_diameter / 9}/>
  </g>
}

// Smaller parts are drawn last, so that one behind a large part can still be seen and picked up.
view Parts() {
  live order = List
    .filled_by(project.parts.size, i => (i, project.parts[i]))
    .sorted_by(((_, part)) => -part.width * part.height)

  for entry in @order key entry.1.name {
    (index, part) = entry
    <g
      class="part"
      role="button"
      tabindex="0"
      aria-label="{part.name} on the board"
      class.pinned={part.is_pinned}
      on.focus={hand.select(part.name)}
      on.pointerdown={press(:part(index), event)}
      on.pointermove={}
    >
      <Footprint part={part} pose={motion.poses[index]}/>
    </g>
  }
}
