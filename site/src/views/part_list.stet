import icons { Icon }
import ../state/dialogs
import ../state/hand
import ../state/project
import ./controls { Tool }

pub view PartList() {
  <section>
    <header>
      <h2>{project.parts.size.with_noun("part")}</h2>
      <button on.click={dialogs.open(:part(none))}><Icon name={icons.plus}/>"Add part"</button>
    </header>
    if project.parts.is_empty() {
      <p class="muted">"The board is bare. Add a part, with its size and its pins."</p>
    }
    <ul class="rows" tabindex="-1">
      for i, part in project.parts key part.name {
        <li>
          <button
            class="plain item"
            aria-label="Select {part.name}"
            aria-pressed={hand.selected == i}
            on.click={hand.select(part.name)}
          >
            <strong class="tag">{part.name}</strong>
            <span class="words muted">
              if part.description.is_empty() { {part.kind.label} } else { {part.description} }
            </span>
            if project.design.poses[i].side == :bottom { <Icon name={icons.layers}/> }
            if part.is_pinned { <Icon name={icons.pin}/> }
          </button>
          <Tool label="Edit {part.name}" on.click={dialogs.open(:part(i))}>
            <Icon name={icons.pencil}/>
          </Tool>
          <Tool
            label="Remove {part.name}"
            on.click={project.change(design => design.remove_part(i))}
          >
            <Icon name={icons.x}/>
          </Tool>
        </li>
      }
    </ul>
  </section>
}
