// How a part looks. Everything here is drawn in the rules' own units, with y pointing up.
import ../rules/geometry { Point }
import ../rules/part { Part, pad_depth }
import ../rules/pin_names { pin_label }
import ../rules/pose { Pose }

pub view Footprint(part: Part, pose: Pose) {
  <g
    class="footprint kind-{part.kind.name} on-{pose.side.name}"
    transform="translate({pose.x} {pose.y}) rotate({pose.turn.degrees}) scale({if pose.side == :top { 1 } else { -1 }} 1)"
  >
    <rect
      class="body"
      x={-part.width / 2}
      y={-part.height / 2}
      width={part.width}
      height={part.height}
      rx="30"
    />
    <Marking part={part}/>
    for i, pin in part.pins key i {
      pad = part.pad(i)
      // The first pad is square and the rest are round, as is usual.
      <rect
        class="pad"
        class.unused={pin.group is none}
        x={pad.center.x - pad.width / 2}
        y={pad.center.y - pad.height / 2}
        width={pad.width}
        height={pad.height}
        rx={if i == 0 { 0 } else { min(pad.width, pad.height) / 2 }}
      >
        <title>"{part.name}.{pin_label(part.pins, i)}: {pin.group else "not connected"}"</title>
      </rect>
    }
  </g>
}

// It lies between the pads.
view Marking(part: Part) {
  live width = part.width - 2 * pad_depth(part.width)
  live height = if part.layout == :two_edges {
    part.height * 7 / 8
  } else {
    part.height - 2 * pad_depth(part.height)
  }

  match part.kind {
    :button | :light => <circle class="marking" r={min(@width, @height) / 2}/>
    :connector => {}
    else => <rect
      class="marking"
      x={-@width / 2}
      y={-@height / 2}
      width={@width}
      height={@height}
      rx={if part.kind == :crystal { @height / 2 } else { 20 }}
    />
  }
}

// A name is drawn apart from its part, so that it stays upright and above the threads.
pub view NameTag(part: Part, pose: Pose) {
  live spot =
    pose.place(Point { x: 0, y: if part.layout == :one_edge { part.height / 8 } else { 0 } })
  live size = (min(part.width, part.height) / 4).clamp(115, 220)

  <text class="name-tag" transform="translate({@spot.x} {@spot.y}) scale(1 -1)" font-size={@size}>
    {part.name}
  </text>
  if part.is_pinned {
    area = part.area(pose)
    <g class="tack" transform="translate({pose.x + area.width / 2} {pose.y + area.height / 2})">
      <circle r="85"/>
      <path d="M-25 50H25V10L42 -12H-42L-25 10ZM0 -12V-55"/>
    </g>
  }
}
