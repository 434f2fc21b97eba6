// The design that's open. It's saved in the browser at every change, and changes can be undone.
import storage
import extra/undo
import ../rules/congestion { contested_squares }
import ../rules/design { Design }
import ../rules/design_file { read_design }
import ../rules/examples
import ../rules/problems { problems_of }
import ../rules/wiring { Circuit, Effort }
import ./dialogs

live store = storage.slot(
  "design",
  examples.weather_badge(),
  from_text: read_design,
  on.outside_change: start_afresh(),
)

var history = undo.History<Design>.new(max_steps: 200)

// A gesture such as a drag works on this copy, and is saved as a single step when it ends.
var draft: Design? = none
var gestures_begun = 0

pub live saved = @store.value
pub live design = @draft else @saved

// No gesture changes a part or its connections, or moves one that's pinned.
tested claim @design.parts == @saved.parts

tested claim every i, part in @saved.parts {
  if part.is_pinned { @design.poses[i] == @saved.poses[i] }
}

// Each gesture has a number, by which its owner can tell that another has taken over.
pub live gesture: Int? = if @draft is none { none } else { @gestures_begun }

// Undo ends a gesture first, so it can take back one that's under way.
pub live can_undo = @history.can_undo() or @design != @saved
pub live can_redo = @history.can_redo()

pub live parts = @design.parts
pub live circuit = Circuit(@parts)
pub live threads = @circuit.threads(@design.poses)
pub live effort = Effort(@threads)
pub live congestion = contested_squares(@design.board, @threads)
pub live problems = problems_of(@design, @design.poses)

// Makes one step that can be undone, after ending any gesture.
pub fn change<E>(make_change: fn(edit Design) fails E) fails E {
  finish_gesture()
  var next = copy @saved
  make_change(edit next)
  save(next)
}

fn save(next: Design) {
  if next == @saved { return }
  @history.record(@saved)
  @store.set(next)
}

pub fn begin_gesture() {
  finish_gesture()
  @draft = @saved
  @gestures_begun += 1
}

// This does nothing if something else has ended the gesture.
pub fn continue_gesture(make_change: fn(edit Design)) {
  var next = copy (@draft else return)
  make_change(edit next)
  @draft = next
}

pub fn finish_gesture() { save(@draft.take() else return) }

pub fn cancel_gesture() { @draft = none }

pub fn step_back() {
  finish_gesture()
  var earlier = copy @saved
  if @history.undo(edit earlier) { @store.set(earlier) }
}

pub fn step_forward() {
  finish_gesture()
  var later = copy @saved
  if @history.redo(edit later) { @store.set(later) }
}

// Another tab has saved, and no form, Undo or gesture here should erase its work.
fn start_afresh() {
  dialogs.close()
  @history.clear()
  @draft = none
}
