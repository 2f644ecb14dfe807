// What the toolbar's buttons and the keyboard shortcuts do.
import widgets/shortcuts { Command }
import ./hand
import ./input/input
import ./planner

pub type Action = undo | redo | clear | cancel

pub const all: List<Command<Action>> = [
  Command { id: Action.undo, label: "Undo", keys: "mod+z" },
  Command { id: Action.redo, label: "Redo", keys: "mod+shift+z" },
  Command { id: Action.cancel, label: "Cancel a move", keys: "escape" },
]

var listener = shortcuts.Listener()

pub fn press(event: KeyEvent) {
  if @listener.press(event, all) is some(chosen) { perform(chosen) }
}

pub fn perform(chosen: Action) {
  input.let_go()
  match chosen {
    :undo => planner.step_back()
    :redo => planner.step_forward()
    :clear => planner.clear()
    :cancel => hand.deselect()
  }
}
