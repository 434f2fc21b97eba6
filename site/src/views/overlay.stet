// What's drawn over the parts: their threads and names, warnings, and a suggestion's preview.
import ../rules/arrangement { area_of }
import ../rules/geometry { Area }
import ../rules/pose { Pose }
import ../rules/wiring { Thread }
import ../state/advisor
import ../state/hand
import ../state/highlight
import ../state/motion
import ../state/project
import ./colors { color_of }
import ./footprint { Footprint, NameTag }

pub view Overlay() {
  <g class="overlay">
    for i, thread in motion.threads key i { <ThreadLine thread={thread}/> }
    <Tethers/>
    for i, part in project.parts key part.name {
      area = area_of(project.design, motion.poses, i)
      if project.problems.any(problem => problem.blocks(i)) {
        <Halo class="blocked" area={area}/>
      } else if hand.selected == i {
        <Halo class="selection" area={area}/>
      }
      if hand.partners.has(i) { <Halo class="partner" area={area}/> }
      <NameTag part={part} pose={motion.poses[i]}/>
    }
    <Preview/>
  </g>
}

// A close pair is tied together while it's too far apart, or while one of its parts is selected.
view Tethers() {
  for i, pair in project.design.close_pairs key i {
    is_strained = project.problems.has(:too_far(pair))
    if is_strained or hand.selected == pair.first or hand.selected == pair.second {
      <Tie
        class="tether"
        class.strained={is_strained}
        start={motion.poses[pair.first]}
        finish={motion.poses[pair.second]}
      />
    }
  }
}

view Preview() {
  if advisor.previewed is some(suggestion) {
    for step in suggestion.proposal.steps key step.part {
      part = project.parts[step.part]
      <g class="ghost-part">
        <Tie class="journey" start={project.design.poses[step.part]} finish={step.pose}/>
        <Footprint part={part} pose={step.pose}/>
        <Halo class="destination" area={part.area(step.pose)}/>
        <NameTag part={part} pose={step.pose}/>
      </g>
    }
  }
}

view Tie(start: Pose, finish: Pose, ...path) {
  <path d="M{start.x} {start.y}L{finish.x} {finish.y}" .../>
}

view ThreadLine(thread: Thread) {
  live color = color_of(thread.group, project.circuit.groups.size)
  live is_lit = if highlight.lit_group is some(lit) {
    lit == thread.group
  } else {
    hand.selected == thread.from.part or hand.selected == thread.to.part
  }

  <line
    class="thread layer-{thread.layer.name}"
    class.lit={@is_lit}
    class.faint={not @is_lit and (highlight.lit_group is not none or hand.selected is not none)}
    stroke="oklch({@color.lightness} 0.14 {@color.hue})"
    x1={thread.line.from.x}
    y1={thread.line.from.y}
    x2={thread.line.to.x}
    y2={thread.line.to.y}
  />
}

// An outline a little way outside an area.
view Halo(area: Area, ...rect) {
  <rect
    x={area.center.x - area.width / 2 - 40}
    y={area.center.y - area.height / 2 - 40}
    width={area.width + 80}
    height={area.height + 80}
    rx="60"
    ...
  />
}
