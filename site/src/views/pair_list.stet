// The parts that must stay close together.
import icons { Icon }
import ../rules/arrangement { gap_of }
import ../rules/millimeters
import ../state/dialogs
import ../state/project
import ./controls { Tool }

pub view PairList() {
  live pairs = project.design.close_pairs

  <section>
    <header>
      <h2>{@pairs.size.with_noun("close pair")}</h2>
      <button disabled={project.parts.size < 2} on.click={dialogs.open(:pair(none))}>
        <Icon name={icons.plus}/>"Keep close"
      </button>
    </header>
    <p class="muted">
      "Some parts must stay together, such as a chip and its crystal. Gaps are measured from edge to edge."
    </p>
    <ul class="rows" tabindex="-1">
      for i, pair in @pairs key i {
        names = "{project.parts[pair.first].name} and {project.parts[pair.second].name}"
        gap = gap_of(project.design, project.design.poses, pair)
        <li>
          <div class="item">
            <span class="words">
              <strong>{names}</strong>
              <small class={if gap > pair.max_gap { "bad" } else { "good" }}>
                "{millimeters.exact(gap)} mm apart, of {millimeters.exact(pair.max_gap)} allowed"
              </small>
            </span>
          </div>
          <Tool label="Edit {names}" on.click={dialogs.open(:pair(i))}>
            <Icon name={icons.pencil}/>
          </Tool>
          <Tool
            label="Release {names}"
            on.click={project.change(design => { _ = design.close_pairs.remove(i) })}
          >
            <Icon name={icons.x}/>
          </Tool>
        </li>
      }
    </ul>
  </section>
}
