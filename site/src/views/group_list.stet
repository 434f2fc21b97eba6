import icons { Icon }
import ../rules/groups { without_group }
import ../rules/millimeters
import ../state/dialogs
import ../state/highlight
import ../state/project
import ./colors { color_of }
import ./controls { Tool }

fn disconnect(name: Str) {
  highlight.light_group(none)
  project.change(design => design.set_parts(without_group(design.parts, name)))
}

pub view GroupList() {
  live groups = project.circuit.groups

  <section>
    <header>
      <h2>{@groups.size.with_noun("group")}</h2>
      <button on.click={dialogs.open(:group(none))}><Icon name={icons.plus}/>"Connect pins"</button>
    </header>
    if @groups.is_empty() {
      <p class="muted">
        "Nothing is connected. Pins that you put in a group are joined by threads."
      </p>
    }
    <ul
      class="rows"
      tabindex="-1"
      on.pointerleave={highlight.light_group(none)}
      on.focusout={highlight.light_group(none)}
    >
      for i, group in @groups {
        threads = project.threads.filter(thread => thread.group == i)
        length = millimeters.rounded(threads.sum(thread => thread.length()))
        color = color_of(i, @groups.size)
        <li
          on.pointerenter={highlight.light_group(group.name)}
          on.focusin={highlight.light_group(group.name)}
        >
          <div class="item">
            <span
              class="strand"
              style.background-color="oklch({color.lightness} 0.14 {color.hue})"
            ></span>
            <span class="words">
              <span>
                <strong>{group.name}</strong> <small>
                  " {threads.size.with_noun("line")}, {length} mm"
                </small>
              </span>
              <small>{group.pins.map(ref => ref.label(project.parts)).join(", ")}</small>
            </span>
          </div>
          <Tool label="Edit {group.name}" on.click={dialogs.open(:group(i))}>
            <Icon name={icons.pencil}/>
          </Tool>
          <Tool label="Disconnect {group.name}" on.click={disconnect(group.name)}>
            <Icon name={icons.x}/>
          </Tool>
        </li>
      }
    </ul>
  </section>
}
