// The design that's open. It's saved in the browser at every change, and changes can be undone.
import storage
import extra/undo
import widgets/toasts
import ../rules/congestion { contested_squares }
import ../rules/design { Design }
import ../rules/design_file { read_design }
import ../rules/examples
import ../rules/problems { problems_of }
import ../rules/wiring { Circuit, Effort }

const storage_key = "design"

pub const undo_steps = 200

live store = storage.slot(
  storage_key,
  examples.weather_badge(),
  from_text: read_design,
  on.outside_change: start_afresh(),
)

var history = undo.History<Design>.new(max_steps: undo_steps)

// A gesture such as a drag works on this copy, and is saved as a single step when it ends.
var draft: Design? = none
var gestures_begun = 0

pub live saved = @store.value
pub live design = @draft else @saved

// If so, the example stands in for what's stored, until the next edit.
pub live is_unreadable = @store.is_unreadable

pub fn stored_text() -> Text? { Storage.get(:local, storage_key) }

// No gesture changes a part or its connections, or moves one that's pinned.
tested claim @design.parts == @saved.parts

tested claim every i, part in @saved.parts {
  if part.is_pinned { @design.poses[i] == @saved.poses[i] }
}

// Each gesture has a number, by which its owner can tell that another has taken over.
pub live gesture: Int? = if @draft is none { none } else { @gestures_begun }

// Undo ends a gesture first, so it can take back one that's under way.
pub live can_undo = @history.can_undo() or @design != @saved
pub live can_redo = @history.can_redo()

pub live parts = @design.parts
pub live circuit = Circuit(@parts)
pub live threads = @circuit.threads(@design.poses)
pub live effort = Effort(@threads)
pub live congestion = contested_squares(@design.board, @threads)
pub live problems = problems_of(@design, @design.poses)

// Makes one step that can be undone, after ending any gesture.
pub fn change<E>(make_change: fn(edit Design) fails E) fails E {
  if not finish_gesture() { return }
  var next = copy @saved
  make_change(edit next)
  save_step(next)
}

fn save_step(next: Design) -> ignorable Bool {
  before = copy @saved
  if next == before { return true }
  @history.record(before)
  save(next)
}

// A tab that was frozen may have missed another's save. If so, this takes up that design in place
// of writing over it, and returns false.
fn save(next: Design) -> ignorable Bool {
  known = copy @saved
  was_current = @store.change(stored => {
    if stored != known { return false }
    stored = copy next
    true
  })

  if not was_current {
    start_afresh()
    toasts.show("Another tab had changed the board, so that wasn't saved.", kind: :warning)
  }

  was_current
}

task catch_up {
  loop {
    await Window.wait_for(["pageshow", "visibilitychange"])
    @store.read_again()
  }
}

// Returns false, and begins nothing, if ending the last gesture brought in another tab's design.
pub fn begin_gesture() -> Bool {
  if not finish_gesture() { return false }
  @draft = @saved
  @gestures_begun += 1
  true
}

// This does nothing if something else has ended the gesture.
pub fn continue_gesture(make_change: fn(edit Design)) {
  var next = copy (@draft else return)
  make_change(edit next)
  @draft = next
}

// Returns false if another tab's design has taken the gesture's place.
pub fn finish_gesture() -> ignorable Bool { save_step(@draft.take() else return true) }

pub fn cancel_gesture() { @draft = none }

pub fn step_back() {
  finish_gesture()
  var earlier = copy @saved
  if @history.undo(edit earlier) { save(earlier) }
}

pub fn step_forward() {
  finish_gesture()
  var later = copy @saved
  if @history.redo(edit later) { save(later) }
}

// Another tab has saved, and no Undo or gesture here should erase its work.
fn start_afresh() {
  @history.clear()
  @draft = none
}
