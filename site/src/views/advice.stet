// The suggestions and the problems.
import icons { Icon }
import ../rules/geometry { Segment, distance }
import ../rules/millimeters
import ../rules/part { Part }
import ../rules/proposal { Summary, Tactic }
import ../rules/suggestion { Gain, Suggestion }
import ../state/advisor
import ../state/project

pub view Suggestions() {
  <section aria-label="Suggestions">
    <header>
      <h2>"Suggestions"</h2>
      <button
        class="primary"
        disabled={advisor.suggestions.is_empty() and not advisor.untangle.running}
        on.click={
          if advisor.untangle.running { project.finish_gesture() } else { advisor.untangle() }
        }
      >
        if advisor.untangle.running {
          <Icon name={icons.square}/>"Stop"
        } else {
          <Icon name={icons.wand_sparkles}/>"Untangle"
        }
      </button>
    </header>
    <div class="tactics" role="group" aria-label="What to suggest">
      for tactic in Tactic.all {
        <label>
          <input
            type="checkbox"
            checked={advisor.tactics.has(tactic)}
            on.change={advisor.toggle(tactic)}
          />
          {tactic.label}
        </label>
      }
    </div>
    <div class="suggestions" tabindex="-1">
      for i, suggestion in advisor.suggestions key i { <Card index={i} suggestion={suggestion}/> }
      if not advisor.is_current {
        <p class="muted">"Looking for improvements…"</p>
      } else if advisor.tactics.is_empty() {
        <p class="muted">"Tick the kinds of change to look for."</p>
      } else if advisor.suggestions.is_empty() {
        <p class="muted">
          "No single change was found that helps. Try dragging a large part somewhere new."
        </p>
      }
    </div>
  </section>
}

view Card(index: Size, suggestion: Suggestion) {
  live saving = suggestion.gain.effort

  <button
    class="plain item suggestion"
    on.click={advisor.accept(suggestion)}
    on.pointerenter={advisor.preview(index)}
    on.pointerleave={advisor.preview(none)}
    on.focus={advisor.preview(index)}
    on.blur={advisor.preview(none)}
  >
    match suggestion.proposal.tactic {
      :turn => <Icon name={icons.rotate_ccw}/>
      :swap => <Icon name={icons.arrow_left_right}/>
      :move => <Icon name={icons.move}/>
      :flip => <Icon name={icons.layers}/>
    }
    <span class="words">
      <strong>{headline(suggestion.summary, project.parts)}</strong>
      <small>{benefit(suggestion.gain)}</small>
    </span>
    <span class="saving" class.good={@saving > 0}>
      "{if @saving > 0 { "−" } else { "+" }}{millimeters.rounded(@saving.abs())}"
    </span>
  </button>
}

fn headline(summary: Summary, parts: [Part]) -> Text {
  match summary {
    :turn(part, direction) => "Turn {parts[part].name} {direction.name}"
    :swap(one, other, flips, turns) => {
      flipping = if flips { ", flipping both" } else { "" }
      "Swap {parts[one].name} with {parts[other].name}{flipping}{and_turn(turns)}"
    }
    :flip(part, side, turns) => "Flip {parts[part].name} to the {side.name}{and_turn(turns)}"
    :move(part, way, turns) => "Move {parts[part].name} {travel(way)}{and_turn(turns)}"

    // When a cluster turns, each of its parts goes a different distance.
    :move_cluster(members, way, turns) => {
      names = cluster_name(members.map(part => parts[part].name))
      "Move {names} {if turns { "together, and turn" } else { travel(way) }}"
    }
  }
}

fn travel(way: Segment) -> Text { "{millimeters.rounded(distance(way.from, way.to))} mm" }

fn cluster_name(names: [Text]) -> Text {
  others = names.size - 1
  if others > 2 { return "{names[0]} and {others} others" }
  "{names[..others].join(", ")} and {names[others]}"
}

test cluster_name {
  ["U1", "C1"]             => "U1 and C1"
  ["U1", "C1", "Y1"]       => "U1, C1 and Y1"
  ["U1", "C1", "Y1", "R1"] => "U1 and 3 others"
}

fn and_turn(turns: Bool) -> Str {
  if turns { ", and turn" } else { "" }
}

fn benefit(gain: Gain) -> Text {
  if gain.problems > 0 { return "Fixes {gain.problems.with_noun("problem")}" }
  if gain.closeness > 0 { "Brings a close pair nearer" } else { "Easier to wire" }
}

pub view Problems() {
  <section aria-label="Checks">
    <h2>"Checks"</h2>
    for i, problem in project.problems key i {
      <p class="check problem bad">
        <Icon name={icons.triangle_alert}/>{problem.describe(project.design)}
      </p>
    }
    if project.problems.is_empty() {
      <p class="check good">
        <Icon name={icons.circle_check}/>"Every part fits, and no pair is too far apart."
      </p>
    }
  </section>
}
