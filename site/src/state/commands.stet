// The page's keyboard shortcuts.
import widgets/shortcuts { Command }
import ./dragging
import ./planner
import ./viewing

pub type Shortcut = undo | redo | previous_day | next_day

pub const all: List<Command<Shortcut>> = [
  Command { id: :undo, label: "Undo", keys: "mod+z" },
  Command { id: :redo, label: "Redo", keys: "mod+shift+z" },
  Command { id: :previous_day, label: "Previous day", keys: "[" },
  Command { id: :next_day, label: "Next day", keys: "]" },
]

var listener = shortcuts.Listener()

pub fn press(event: KeyEvent) {
  if dragging.is_active {
    if event.key == "Escape" { dragging.cancel() }
    return
  }

  match @listener.press(event, all) else return {
    :undo => planner.undo_change()
    :redo => planner.redo_change()
    :previous_day => viewing.show_day(viewing.day - 1)
    :next_day => viewing.show_day(viewing.day + 1)
  }
}
