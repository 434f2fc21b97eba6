// The board as a picture, with the parts that are dragged on it.
import page
import ../rules/board { Screw }
import ../rules/design { Design }
import ../rules/geometry { Area, Point }
import ../rules/wiring { Thread }
import ../state/hand { Piece }
import ../state/project
import ./colors { hue_of }
import ./footprint { Footprint, NameTag }

const margin = 200

// The picture takes in any part that's been left outside a board that shrank. It follows the saved
// design, so that it doesn't change size in the middle of a drag.
live width =
  max(project.saved.board.width, project.saved.poses.map(it => it.x).max() else 0) + 2 * margin

live height =
  max(project.saved.board.height, project.saved.poses.map(it => it.y).max() else 0) + 2 * margin

fn point_under(event: PointerEvent) -> Point {
  frame = page.rect("#drawing") else panic("the drawing is on the page")
  scale = F64(@width) / frame.width
  across = ((event.client_x - frame.x) * scale).round().to_int_clamped(-@width, 2 * @width)
  down = ((event.client_y - frame.y) * scale).round().to_int_clamped(-@height, 2 * @height)
  Point { x: across - margin, y: @height - margin - down }
}

fn press(piece: Piece, event: PointerEvent) {
  if event.button != 0 { return }

  // Otherwise the frame round the picture would take the press, and pan.
  event.stop_propagation()
  hand.grab(piece, event.id, point_under(event))
}

pub view Drawing() {
  live board = project.design.board

  <svg
    id="drawing"
    role="group"
    aria-label="The board, seen from above"
    viewBox="{-margin} {margin - @height} {@width} {@height}"
    style.--shape="{F64(@width) / F64(@height)}"
    class.dragging={hand.is_dragging}
    on.pointerdown={if not hand.is_dragging { hand.select(none) }}
  >
    <g
      transform="scale(1 -1)"
      on.pointermove={if hand.is_dragging { hand.drag(event.id, point_under(event)) }}
      on.pointerup={hand.drop(event.id)}
      on.pointercancel={hand.cancel_drag()}
    >
      <pattern id="dots" x="-125" y="-125" width="250" height="250" patternUnits="userSpaceOnUse">
        <circle cx="125" cy="125" r="9" fill="#ffffff28"/>
      </pattern>
      <rect class="outline" width={@board.width} height={@board.height} rx="40"/>
      <rect class="dots" width={@board.width} height={@board.height}/>
      for i, screw in @board.screws key i { <ScrewHole index={i} screw={screw}/> }
      <Parts/>
      <g class="overlay">
        for i, thread in project.threads key i { <ThreadLine thread={thread}/> }
        if hand.selected is some(part) {
          <Halo class="selection" area={project.parts[part].area(project.design.poses[part])}/>
        }
        for i, part in project.parts key part.name {
          <NameTag part={part} pose={project.design.poses[i]}/>
        }
      </g>
    </g>
  </svg>
}

view ScrewHole(index: Size, screw: Screw) {
  <g
    class="screw"
    transform="translate({screw.x} {screw.y})"
    on.pointerdown={press(:screw(index), event)}
    on.pointermove={}
  >
    <circle class="clear-area" r={screw.clear_diameter / 2}/>
    <circle class="hole" r={screw.clear_diameter / 4} stroke-width={screw.clear_diameter / 9}/>
  </g>
}

// Smaller parts are drawn last, so that one behind a large part can still be seen and picked up.
view Parts() {
  live order = List
    .filled_by(project.parts.size, i => (i, project.parts[i]))
    .sorted_by(((_, part)) => -part.width * part.height)

  for entry in @order key entry.1.name {
    (index, part) = entry
    <g
      class="part"
      role="button"
      tabindex="0"
      aria-label="{part.name} on the board"
      class.pinned={part.is_pinned}
      on.focus={hand.select(part.name)}
      on.pointerdown={press(:part(index), event)}
      on.pointermove={}
    >
      <Footprint part={part} pose={project.design.poses[index]}/>
    </g>
  }
}

view ThreadLine(thread: Thread) {
  live group = project.circuit.groups[thread.group].name
  live is_lit = if hand.lit_group is some(lit) {
    lit == @group
  } else {
    hand.selected == thread.from.part or hand.selected == thread.to.part
  }

  <line
    class="thread layer-{thread.layer.name}"
    class.lit={@is_lit}
    class.faint={not @is_lit and (hand.lit_group is not none or hand.selected is not none)}
    stroke="oklch(0.86 0.14 {hue_of(@group)})"
    x1={thread.line.from.x}
    y1={thread.line.from.y}
    x2={thread.line.to.x}
    y2={thread.line.to.y}
  />
}

// An outline a little way outside an area.
view Halo(area: Area, ...rect) {
  <rect
    x={area.center.x - area.width / 2 - 40}
    y={area.center.y - area.height / 2 - 40}
    width={area.width + 80}
    height={area.height + 80}
    rx="60"
    ...
  />
}
