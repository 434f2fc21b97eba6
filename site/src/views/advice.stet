// The suggestions and the problems.
import icons { Icon }
import ../rules/design { Design }
import ../rules/geometry { distance }
import ../rules/millimeters
import ../rules/suggestion { Gain, Proposal, Step, Suggestion, Tactic }
import ../state/advisor
import ../state/project

pub view Suggestions() {
  <section aria-label="Suggestions">
    <header>
      <h2>"Suggestions"</h2>
      <button
        class="primary"
        disabled={advisor.suggestions.is_empty() and not advisor.tidy.running}
        on.click={if advisor.tidy.running { project.finish_gesture() } else { advisor.tidy() }}
      >
        if advisor.tidy.running {
          <Icon name={icons.square}/>"Stop"
        } else {
          <Icon name={icons.wand_sparkles}/>"Untangle"
        }
      </button>
    </header>
    <div class="tactics" role="group" aria-label="What to suggest">
      for tactic in Tactic.all {
        <label>
          <input
            type="checkbox"
            checked={advisor.tactics.has(tactic)}
            on.change={advisor.toggle(tactic)}
          />
          {tactic.label}
        </label>
      }
    </div>
    <div class="suggestions" tabindex="-1">
      for i, suggestion in advisor.suggestions key i { <Card index={i} suggestion={suggestion}/> }
      if not advisor.is_current {
        <p class="muted">"Looking for improvements…"</p>
      } else if advisor.tactics.is_empty() {
        <p class="muted">"Tick the kinds of change to look for."</p>
      } else if advisor.suggestions.is_empty() {
        <p class="muted">
          "No single change was found that helps. Try dragging a large part somewhere new."
        </p>
      }
    </div>
  </section>
}

view Card(index: Size, suggestion: Suggestion) {
  live saving = suggestion.gain.effort

  <button
    class="plain item suggestion"
    on.click={advisor.accept(suggestion)}
    on.pointerenter={advisor.preview(index)}
    on.pointerleave={advisor.preview(none)}
    on.focus={advisor.preview(index)}
    on.blur={advisor.preview(none)}
  >
    match suggestion.proposal.tactic {
      :turn => <Icon name={icons.rotate_ccw}/>
      :swap => <Icon name={icons.arrow_left_right}/>
      :move => <Icon name={icons.move}/>
      :flip => <Icon name={icons.layers}/>
    }
    <span class="words">
      <strong>{headline(suggestion.proposal, project.design)}</strong>
      <small>{benefit(suggestion.gain)}</small>
    </span>
    <span class="saving" class.good={@saving > 0}>
      "{if @saving > 0 { "−" } else { "+" }}{millimeters.rounded(@saving.abs())}"
    </span>
  </button>
}

fn headline(proposal: Proposal, design: Design) -> Text {
  first = proposal.steps[0]
  name = design.parts[first.part].name
  turning = if proposal.steps.any(step => quarters(step, design) != 0) { ", and turn" } else { "" }
  match proposal.tactic {
    :turn => "Turn {name} {["", "left", "around", "right"][quarters(first, design)]}"
    :swap => "Swap {name} with {design.parts[proposal.steps[1].part].name}{turning}"
    :flip => "Flip {name} to the {first.pose.side.name}{turning}"
    :move => {
      travel = distance(first.pose.center(), design.poses[first.part].center())
      "Move {name} {millimeters.rounded(travel)} mm{turning}"
    }
  }
}

fn quarters(step: Step, design: Design) -> Int {
  (Int(step.pose.turn) - Int(design.poses[step.part].turn)).floor_mod(4)
}

fn benefit(gain: Gain) -> Text {
  if gain.problems > 0 { return "Fixes {gain.problems.with_noun("problem")}" }
  if gain.closeness > 0 { "Brings a close pair nearer" } else { "Easier to wire" }
}

pub view Problems() {
  <section aria-label="Checks">
    <h2>"Checks"</h2>
    for i, problem in project.problems key i {
      <p class="check problem bad">
        <Icon name={icons.triangle_alert}/>{problem.describe(project.design)}
      </p>
    }
    if project.problems.is_empty() {
      <p class="check good">
        <Icon name={icons.circle_check}/>"Every part fits, and no pair is too far apart."
      </p>
    }
  </section>
}
