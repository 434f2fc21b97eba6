// Keeps the suggestions up to date, and carries them out.
import widgets/toasts
import ../rules/design { Design }
import ../rules/proposal { Tactic }
import ../rules/search { Search }
import ../rules/suggestion { Suggestion }
import ./dialogs
import ./motion
import ./project

const shown_for_each_tactic = 2

// Flips start out off, since a board with parts on one side is cheaper to assemble.
pub var tactics: List<Tactic> = [:turn, :swap, :move]

data Findings { design: Design, tactics: List<Tactic>, suggestions: List<Suggestion> }

var findings: Findings? = none
var previewed_index: Size? = none

// Suggestions are only shown beside the very design that they were found for.
pub live is_current =
  @findings is some(found) and found.design == project.design and found.tactics == @tactics

pub live suggestions: List<Suggestion> = if @is_current {
  @findings?.suggestions else []
} else {
  []
}

pub live previewed: Suggestion? = if @previewed_index is some(index) {
  @suggestions.get(index)
} else {
  none
}

// On a large board, searching behind the list would make typing in it lag.
task find_suggestions {
  run while dialogs.shown != :list
  restart on project.saved, @tactics

  @previewed_index = none
  design = copy project.saved
  search = Search(design)
  var found = List<Suggestion>()
  for part in 0..design.parts.size {
    // This lets the page answer the pointer between one part and the next.
    await sleep(1ms)
    found.append(search.suggest(part, @tactics))
  }

  @findings = Findings { design, tactics: @tactics, suggestions: best_of_each_tactic(found) }
}

// Moves nearly always gain the most, and would otherwise crowd out the turns and swaps.
fn best_of_each_tactic(found: [Suggestion]) -> List<Suggestion> {
  var best = List<Suggestion>()
  for suggestion in found.sorted_by(it => it.gain).reversed() {
    alike = best.count(it => it.proposal.tactic == suggestion.proposal.tactic)
    if alike < shown_for_each_tactic { best.push(suggestion) }
  }

  best
}

pub fn toggle(tactic: Tactic) {
  @tactics = Tactic.all.filter(it => @tactics.has(it) != (it == tactic))
}

pub fn preview(index: Size?) { @previewed_index = index }

pub fn accept(suggestion: Suggestion) {
  motion.glide()
  project.change(design => suggestion.apply(edit design))
}

// Takes each part's best suggestion in turn, until none has any. It's one gesture, so Undo takes it
// all back, and anything else that the engineer does stops it.
pub action untangle() {
  restart if running

  if not project.begin_gesture() { return }
  gesture = copy project.gesture
  count = project.parts.size
  var part = 0, idle_parts = 0
  while idle_parts < count {
    found = Search(project.design).suggest(part, @tactics)
    idle_parts += 1
    if found.max_by(it => it.gain) is some(best) {
      motion.glide()
      project.continue_gesture(design => best.apply(edit design))
      idle_parts = 0
    }

    await sleep(if idle_parts == 0 { 230ms } else { 1ms })
    if project.gesture != gesture { return }
    part = (part + 1) % count
  }

  if project.finish_gesture() {
    toasts.show("Untangled. Undo takes it all back.", kind: :success)
  }
}
