// The keyboard's shortcuts.
import widgets/shortcuts { Command }
import ./dialogs
import ./hand
import ./motion
import ./project

pub type Action =
  | turn(Int)
  | flip
  | pin
  | nudge(Int, Int)
  | type_position
  | bring_partners
  | let_go
  | undo
  | redo
  | help

pub const all: List<Command<Action>> = [
  Command { id: :turn(1), label: "Turn left", keys: "r" },
  Command { id: :turn(-1), label: "Turn right", keys: "shift+r" },
  Command { id: :flip, label: "Flip to the other side", keys: "f" },
  Command { id: :pin, label: "Pin or unpin", keys: "p" },
  Command { id: :nudge(-1, 0), label: "Nudge left", keys: "left" },
  Command { id: :nudge(1, 0), label: "Nudge right", keys: "right" },
  Command { id: :nudge(0, 1), label: "Nudge up", keys: "up" },
  Command { id: :nudge(0, -1), label: "Nudge down", keys: "down" },
  Command { id: :type_position, label: "Type a position", keys: "x" },
  Command { id: :bring_partners, label: "Bring partners, on or off", keys: "b" },
  Command { id: :let_go, label: "Cancel a drag, or deselect", keys: "escape" },
  Command { id: :undo, label: "Undo", keys: "mod+z" },
  Command { id: :redo, label: "Redo", keys: "mod+shift+z" },
  Command { id: :help, label: "Help", keys: "?" },
]

// With nothing selected, the arrow keys are left to scroll the page.
pub live available = all.filter(it => hand.selected is not none or it.id is not :nudge(_, _))

pub fn run(chosen: Action) {
  if chosen is :undo | :redo { motion.glide() }
  match chosen {
    :turn(quarters) => hand.move_selected(:turn(quarters))
    :flip => hand.move_selected(:flip)
    :pin => hand.toggle_pinned()
    :nudge(across, up) => hand.move_selected(:nudge(across, up))
    :type_position => hand.type_position()
    :bring_partners => hand.toggle_partners()
    :let_go => if hand.is_dragging { hand.cancel_drag() } else { hand.select(none) }
    :undo => project.step_back()
    :redo => project.step_forward()
    :help => dialogs.open(:help)
  }
}
