// Arrangements side by side, to see which will be easiest to wire.
import icons { Icon }
import ../rules/arrangement { area_of }
import ../rules/millimeters
import ../rules/ranking { Standing, keep_arrangement, rank_kept, restore }
import ../state/motion
import ../state/project
import ./controls { Tool }

fn bring_back(standing: Standing) {
  motion.glide()
  project.change(design => restore(edit design, standing))
}

fn forget(name: Str) {
  project.change(design => design.kept.retain(it => it.name != name))
}

pub view Comparison() {
  live standings = rank_kept(project.saved)

  <section aria-label="Compare">
    <header>
      <h2>"Compare"</h2>
      <button
        disabled={@standings.any(it => it.poses == project.design.poses)}
        on.click={project.change(design => keep_arrangement(edit design))}
      >
        <Icon name={icons.bookmark}/>"Keep this one"
      </button>
    </header>
    if @standings.is_empty() {
      <p class="muted">"Keep this arrangement and try another, to see which is easiest to wire."</p>
    }
    <ul class="rows" tabindex="-1">
      for i, standing in @standings {
        <Entry standing={standing} is_best={i == 0 and @standings.size > 1}/>
      }
    </ul>
  </section>
}

view Entry(standing: Standing, is_best: Bool) {
  <li class="kept">
    <button
      class="plain item"
      aria-label="Go back to {standing.name}"
      aria-pressed={standing.poses == project.design.poses}
      on.click={bring_back(standing)}
    >
      <Thumbnail standing={standing}/>
      <span class="words">
        <span>
          <strong>{standing.name}</strong> if is_best {
            " " <span class="badge success">"Best"</span>
          }
        </span>
        <small>
          "Effort {millimeters.rounded(standing.effort.total())}, {standing.effort.crossings.with_noun("crossing")}"
        </small>
        if standing.problem_count > 0 {
          <small class="bad">{standing.problem_count.with_noun("problem")}</small>
        }
      </span>
    </button>
    <Tool label="Forget {standing.name}" on.click={forget(standing.name)}>
      <Icon name={icons.x}/>
    </Tool>
  </li>
}

view Thumbnail(standing: Standing) {
  live board = project.saved.board

  <svg class="thumbnail" aria-hidden="true" viewBox="0 0 {@board.width} {@board.height}">
    <rect width={@board.width} height={@board.height} fill="#0f4632"/>
    for part in 0..standing.poses.size {
      area = area_of(project.saved, standing.poses, part)
      <rect
        x={area.center.x - area.width / 2}
        y={area.center.y - area.height / 2}
        width={area.width}
        height={area.height}
        fill="#ffffff55"
      />
    }
    for i, thread in standing.threads key i {
      <path d="M{thread.line.from.x} {thread.line.from.y}L{thread.line.to.x} {thread.line.to.y}"/>
    }
  </svg>
}
